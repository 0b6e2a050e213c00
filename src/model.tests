// Takes generated walks through the real server, from the first stamp to the certificate, and
// compares each answer with a plain model of NOTES.md. The model calls none of the app's code.
import calls { Edit }
import server/scenarios { TestClient, kill, start }
import ../share/certificate { Extent }
import ../share/geography { Km, Path, Town }
import ../share/walk { Verdict }
import ./account { signed_in }
import ./certificates { certify }
import ./credentials { sheet_for, version }
import ./desk { case_for }
import ./main { play }
import ./people { invited }
import ./rebuild { february }
import ./atlas
import ./stamps

with scenarios

// Towns 1 to 4 lie in a ring, and nothing leads to town 5. Path 0 joins towns 1 and 2, and so on.
// Lengths are in tenths of a kilometer, and the two ways round never tie.
const ring = [160, 250, 310, 390]
const remeasured_ring = [440, 250, 310, 390]

type TownNumber = Int where 1 <= it <= 5
type Offset = Int where 0 <= it <= 4
type FewStamps = List<(TownNumber, Offset)> where 2 <= it.size <= 6

// Its stamps are dated from the start of the first or the second week.
data Trip { is_bos: Bool, is_in_second_week: Bool, stamps: FewStamps, left_out: List<Offset> }

type Action = walk(Trip) | remeasure | rename_ana | crash
type Actions = List<Action> where it.size <= 6

data Stop { town: Int, day: Int }

// The paths on the shorter way round, or none if there's no way.
fn way(lengths: [Int], from: Int, to: Int) -> List<Int>? {
  if from == to { return [] }
  if from == 5 or to == 5 { return none }
  inner = [0, 1, 2, 3].filter(path => min(from, to) <= path + 1 < max(from, to))
  outer = [0, 1, 2, 3].filter(path => not inner.has(path))
  if inner.sum(path => lengths[path]) < outer.sum(path => lengths[path]) { inner } else { outer }
}

fn is_doubtful(lengths: [Int], stops: [Stop], day: Int) -> Bool {
  var in_all = 0, on_the_day = 0, dates = 1
  for i in 1..stops.size {
    (from, to) = (stops[i - 1], stops[i])
    if to.day != day { continue }
    paths = way(lengths, from.town, to.town) else return true
    length = paths.sum(path => lengths[path])
    if length > 600 { return true }
    in_all += length
    if from.day == day { on_the_day += length } else { dates = day - from.day }
  }

  in_all > 400 * dates or on_the_day > 400
}

// The distance, and the first and last stops on foot, or else the first and last of all.
fn reckon(lengths: [Int], stops: [Stop], left_out: [Int]) -> (Int, Stop, Stop) {
  var credited = Set<Int>(), on_foot = List<Stop>()
  for i in 1..stops.size {
    paths = way(lengths, stops[i - 1].town, stops[i].town) else continue
    if paths.is_empty() or left_out.has(stops[i].day) { continue }
    for path in paths { credited.add(path) }
    on_foot.extend(stops[i - 1..=i])
  }

  shown = if on_foot.is_empty() { stops } else { on_foot[..] }
  (credited.keys().sum(path => lengths[path]), shown[0], shown[shown.size - 1])
}

// A certificate's number is its place in the list of these.
data Granted { id: Text, is_bos: Bool, name: Text, distance: Int, first: Stop, last: Stop }

fn clashes(granted: [Granted], is_bos: Bool, first: Stop, last: Stop) -> Bool {
  granted.any(it => it.is_bos == is_bos and it.first.day <= last.day and first.day <= it.last.day)
}

// Returns the certificate that the walk should now have, if any.
fn take_through(
  admin: TestClient,
  walker: TestClient,
  name: Str,
  trip: Trip,
  lengths: [Int],
  granted: [Granted],
) -> Granted? {
  week = if trip.is_in_second_week { 8 } else { 1 }
  typed = trip.stamps.map(((town, offset)) => Stop { town, day: week + offset })
  id = walker.send(Server.credentials.start("February"))
  for i, stop in typed {
    walker.send(Server.stamps.add(id, stop.town, february(stop.day), "Bar {i}"))
  }

  stops = typed.sorted_by(stop => stop.day)
  (running_total, set_out, arrived) = reckon(lengths, stops, [])
  expect sheet_for(walker, id).summary.distance.units == running_total
  may_send = stops.any(stop => stop.town != stops[0].town)
    and not clashes(granted, trip.is_bos, set_out, arrived)
  sending = walker.post_call(Server.credentials.send(version(walker, id)))
  expect (sending.status() == 200) == may_send
  if not may_send { return none }

  doubtful =
    Set.of(stops.map(stop => stop.day)).keys().filter(day => is_doubtful(lengths, stops, day))
  expect sheet_for(walker, id).walk.open_days().map(day => Int(day.date.day)) == doubtful
  left_out = doubtful.filter(day => trip.left_out.any(offset => week + offset == day))
  for day in doubtful {
    expect certify(admin, id) fails e and e.message.starts_with("Rule on")
    verdict: Verdict = if left_out.has(day) { :left_out } else { :counted }
    admin.send(Server.desk.rule(case_for(admin, id, day), verdict, "I asked."))
  }

  (distance, first, last) = reckon(lengths, stops, left_out)
  if distance == 0 {
    expect certify(admin, id) fails e and e.message == "None of this walk can be credited."
    return none
  }

  certify(admin, id)
  Granted { id, is_bos: trip.is_bos, name, distance, first, last }
}

fn compare(actions: [Action]) {
  play(() => {
    (admin, (ana, ana_id), (bo, _)) = (signed_in("admin"), invited("ana"), invited("bo"))
    for town in 1..=5 {
      _ = admin.send(Server.atlas.add_town(Town { name: "{town}" }))
    }

    for path, length in ring {
      admin.send(Server.atlas.add_path(path + 1, (path + 1) % 4 + 1, Km.units(length), ""))
    }

    var lengths = ring, anas_name = "ana", granted = List<Granted>()
    for action in actions {
      match action {
        :walk(trip) => {
          outcome = if trip.is_bos {
            take_through(admin, bo, "bo", trip, lengths, granted)
          } else {
            take_through(admin, ana, anas_name, trip, lengths, granted)
          }

          if outcome is some(latest) { granted.push(latest) }
        }
        :remeasure => {
          was = Path { length: Km.units(lengths[0]) }
          lengths = remeasured_ring
          _ = admin.send(Server.atlas.change_path((1, 2), Edit.of(was, Path { length: 44 })))
        }
        :rename_ana => {
          anas_name = admin.send(Server.people.rename(ana_id, Edit.of(anas_name, "{anas_name}!")))
        }
        :crash => {
          kill()
          start([])
        }
      }

      expect admin.send(Server.desk.list(:certified)).size == granted.size
      for i, Granted { id, is_bos, name, distance, first, last } in granted {
        sheet = if is_bos { sheet_for(bo, id) } else { sheet_for(ana, id) }
        certificate = sheet.certificate else panic("it was granted")
        expect (certificate.number, certificate.walker, certificate.by) == (i + 1, name, "Admin")
        expect certificate.distance.units == distance and sheet.summary.distance.units == distance
        expect certificate.extent == Extent {
          from: "{first.town}",
          to: "{last.town}",
          first: february(first.day),
          last: february(last.day),
        }
      }
    }
  })
}

test "the desk agrees with a plain model" (actions: Actions) {
  set_time_limit(2m)
  compare(actions)
}

fn trip(stamps: FewStamps, is_bos: Bool = false, is_in_second_week: Bool = false) -> Action {
  :walk(Trip { is_bos, is_in_second_week, stamps, left_out: [1] })
}

test "the desk agrees with that model on a busy month" {
  round_the_ring = trip([(1, 0), (2, 2), (3, 3), (4, 4), (2, 4)])
  compare([
    trip([(1, 0), (3, 1)]),
    round_the_ring,
    round_the_ring,
    :rename_ana,
    :remeasure,
    trip([(3, 4), (5, 0), (1, 1)], is_bos: true),
    :crash,
    trip([(1, 0), (2, 2), (4, 4)], is_in_second_week: true),
  ])
}
