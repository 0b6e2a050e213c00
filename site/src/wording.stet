// How figures and names are written, on every screen.
import locale
import time { Date }
import ../../share/certificate { Extent }
import ../../share/days { Leg }
import ../../share/geography { Km, TownId }
import ../../src/atlas { Atlas }

pub fn km(distance: Km) -> Text { "{locale.number(distance, decimals: 1)} km" }

// A certified walk may pass through a town that has since been merged. One that was added a moment
// ago may not have reached this page yet.
pub fn town_name(known: Atlas, id: TownId) -> Text {
  known.towns.get(id)?.name else (known.duplicates.get(id)?.town.name else "…")
}

pub fn towns_of(known: Atlas, leg: Leg) -> Text {
  "{town_name(known, leg.from.town)} to {town_name(known, leg.to.town)}"
}

pub fn describe_leg(known: Atlas, leg: Leg) -> Text {
  "{towns_of(known, leg)}, {if leg.lacks_a_path() { "no known path" } else { km(leg.length()) }}"
}

pub fn dates(first: Date, last: Date) -> Text {
  if first == last { locale.date(first) } else { "{locale.date(first)} – {locale.date(last)}" }
}

pub fn describe(extent: Extent?) -> Text {
  Extent { from, to, first, last } = extent else return "No stamps yet"
  "{from} to {to} · {dates(first, last)}"
}
