import ../share/certificate { Certificate, Extent }
import ./network { Network }
import ./state { Credential, Grant }
import ./helpers/samples { may }

fn table_of(pairs: [(TownId, TownId)]) -> Duplicates {
  var duplicates: Duplicates = store.Table()
  for (duplicate, kept) in pairs { duplicates.put(duplicate, kept) }
  duplicates
}

type TownNumber = Int where 1 <= it <= 4
type DayOfMay = Int where 1 <= it <= 3

test "a stamp follows each merge until it's certified, and none after that" (
  typed: List<(TownNumber, DayOfMay, Bool)>,
) {
  var credential = Credential { title: "May" }
  for id, (town, day, is_by_ride) in typed {
    credential.stamps.push(Stamp { id, town, date: may(day), place: "Bar {id}", is_by_ride })
  }

  // Town 1 is merged into 2, and later 2 into 3.
  (earlier, later) = (table_of([(1, 2)]), table_of([(1, 3), (2, 3)]))
  as_granted = credential.stamps.map(stamp => Stamp { ..stamp, town: max(stamp.town, 2) })
  expect credential.shown_stamps(earlier) == as_granted
  expect credential.shown_stamps(later)
    == credential.stamps.map(stamp => Stamp { ..stamp, town: max(stamp.town, 3) })

  walk = credential.walk(Network(), earlier)
  certified = credential.certified(Grant { certificate: any_certificate(), walk })
  expect certified.shown_stamps(later) == as_granted and certified.walk(Network(), later) == walk
}

fn any_certificate() -> Certificate {
  extent = Extent { from: "Sarria", to: "Melide", first: may(1), last: may(3) }
  Certificate { number: 1, walker: "Ana", extent, distance: 60, by: "Vera", at: Moment.epoch() }
}
