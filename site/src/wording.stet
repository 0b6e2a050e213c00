// How figures and names are written, on every screen.
import locale
import ../../share/geography { Km, TownId }
import ../../src/atlas { Atlas }

pub fn km(distance: Km) -> Text { "{locale.number(distance, decimals: 1)} km" }

// A town that was added a moment ago may not have reached this page yet.
pub fn town_name(known: Atlas, id: TownId) -> Text { known.towns.get(id)?.name else "…" }
