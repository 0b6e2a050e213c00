// Plain values, which need no server.
import time { Date }
import ../../share/certificate { Extent }
import ../../share/credential { Stamp }
import ../../share/days { Day }
import ../../share/geography { Length, TownId }
import ../../share/walk { Ruling, Verdict }
import ../network { Network }
import ../rebuild { days_of }

// Nearly every test's walks are in May 2026.
pub fn may(day: Int) -> Date { Date.of(2026, 5, day) else panic("no such day") }

// In "Burgos 1, León* 5", each number is a day of May, and a star marks a ride. Any other date is
// written in full, as in "Burgos 2027-02-01".
pub fn stamps_in(written: Str, town_named: fn(Str) -> TownId) -> List<Stamp> {
  var stamps = List<Stamp>()
  if written.is_empty() { return stamps }
  for stamp in written.split_text(", ") {
    (name, some(day)) = stamp.cut_last(' ') else panic("{stamp} has no day")
    date = Date.parse(day) else may(day.to_int() else panic("{day} isn't a day"))
    town = town_named(name.replace("*", ""))
    stamps.push(Stamp { id: stamps.size, town, date, is_by_ride: name.ends_with("*") })
  }

  stamps
}

pub fn extent(from: Str, first: Int, to: Str, last: Int) -> Extent {
  Extent { from, to, first: may(first), last: may(last) }
}

pub fn network_of(paths: [(TownId, TownId, Length)]) -> Network {
  var network = Network()
  for (from, to, length) in paths { network.add(from, to, length) }
  network
}

// Towns 1 to 6 lie along one road, and nothing leads to town 9. The stamps at the `marked`
// positions were reached by a ride.
pub fn days_from(stamps: [(TownId, Int)], marked: [Int] = []) -> List<Day> {
  network = network_of([(1, 2, 20), (2, 3, 20), (3, 4, 0.1), (4, 5, 19.9), (5, 6, 25)])
  days_of(network, List.filled_by(stamps.size, id => {
    Stamp { id, town: stamps[id].0, date: may(stamps[id].1), is_by_ride: marked.has(id) }
  }))
}

pub fn ruled(day: Day, verdict: Verdict) -> Ruling { Ruling { day, verdict, note: "", by: "Vera" } }
