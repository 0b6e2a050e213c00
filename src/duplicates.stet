// Towns that were entered twice, and have been merged. A merge rewrites no stamp, since only its
// walker may change one, and nobody once it's certified. Stamps are read through this table
// instead.
import server/store
import ../share/credential { Stamp }
import ../share/geography { TownId }

// Gives each duplicate's kept town, which is never a duplicate itself.
pub type Duplicates = store.Table<TownId, TownId>

// The listed town that this one counts as.
pub fn kept_town(duplicates: Duplicates, town: TownId) -> TownId { duplicates.get(town) else town }

pub fn in_kept_towns(stamps: [Stamp], duplicates: Duplicates) -> List<Stamp> {
  // Each stamp keeps its date, place, order and mark, and only one in a duplicate changes town.
  claim result.size == stamps.size and every i, stamp in stamps {
    result[i] == Stamp { ..stamp, town: duplicates.row(stamp.town) else stamp.town }
  }

  stamps.map(stamp => Stamp { ..stamp, town: kept_town(duplicates, stamp.town) })
}
