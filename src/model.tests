// Takes generated walks through the real server, from the first stamp to the certificate, and
// compares each answer with a plain model of NOTES.md. The model calls none of the app's code.
import calls { Edit }
import random
import server/scenarios { TestClient, kill, start }
import ../share/certificate { Break, Extent }
import ../share/geography { Km, Path, Town }
import ../share/walk { Verdict }
import ./atlas
import ./credentials
import ./desk
import ./main { play }
import ./people
import ./stamps
import ./helpers/accounts { invited, signed_in }
import ./helpers/decisions { certify, rule_on }
import ./helpers/maps { merge_towns }
import ./helpers/samples { may }
import ./helpers/walks { sheet_for, version }

with scenarios

// Towns 1 to 4 lie in a ring, and nothing leads to town 5. Path 0 joins towns 1 and 2, and so on.
// Town 5 may be merged into town 3. Lengths are in tenths of a kilometer, and the two routes round
// never tie.
const ring = [160, 250, 310, 390]
const remeasured_ring = [440, 250, 310, 390]

type TownNumber = Int where 1 <= it <= 5
type Offset = Int where 0 <= it <= 4
type FewStamps = List<(TownNumber, Offset)> where it.size <= 9

// Its stamps are dated from the start of the first or the second week. `marked` has the positions
// of those that were reached by a ride, and `suspect` of those whose legs a volunteer would leave
// out of a day that isn't `left_out`.
data Trip {
  is_bos: Bool,
  is_in_second_week: Bool,
  stamps: FewStamps,
  left_out: List<Offset>,
  marked: List<Int> = [],
  suspect: List<Int> = [],
}

// Generated lists are mostly too short to have breaks, so trips are also drawn from a seed.
fn drawn_trip(seed: u32) -> Trip {
  var rng = random.new(seed)
  size = 2 + rng.below(8)
  Trip {
    is_bos: rng.below(2) == 0,
    is_in_second_week: rng.below(2) == 0,
    stamps: List.filled_by(size, _ => (TownNumber(1 + rng.below(5)), Offset(rng.below(5)))),
    left_out: List.filled_by(rng.below(3), _ => Offset(rng.below(5))),
    marked: List.filled_by(rng.below(4), _ => rng.below(size)),
    suspect: List.filled_by(rng.below(5), _ => rng.below(size)),
  }
}

type Action = walk(Trip) | remeasure | merge | rename_ana | crash
type Actions = List<Action> where it.size <= 6

data Stop { town: Int, day: Int, is_marked: Bool, is_suspect: Bool }

// Each of these is about the leg that leads to the stop at position `i`.
fn is_ride(stops: [Stop], i: Int) -> Bool { changes_town(stops, i) and stops[i].is_marked }
fn is_on_foot(stops: [Stop], i: Int) -> Bool { changes_town(stops, i) and not stops[i].is_marked }
fn changes_town(stops: [Stop], i: Int) -> Bool { i > 0 and stops[i - 1].town != stops[i].town }

fn positions_on(stops: [Stop], day: Int) -> List<Int> {
  List.filled_by(stops.size, i => i).filter(i => stops[i].day == day)
}

// The paths on the shorter route round, or none if there's no route.
fn route(lengths: [Int], from: Int, to: Int) -> List<Int>? {
  if from == to { return [] }
  if from == 5 or to == 5 { return none }
  inner = [0, 1, 2, 3].filter(path => min(from, to) <= path + 1 < max(from, to))
  outer = [0, 1, 2, 3].filter(path => not inner.has(path))
  if inner.sum(path => lengths[path]) < outer.sum(path => lengths[path]) { inner } else { outer }
}

fn is_doubtful(lengths: [Int], stops: [Stop], day: Int) -> Bool {
  var in_all = 0, on_the_day = 0, dates = 1
  for i in 1..stops.size {
    (from, to) = (stops[i - 1], stops[i])
    if to.day != day or is_ride(stops, i) { continue }
    paths = route(lengths, from.town, to.town) else return true
    length = paths.sum(path => lengths[path])
    if length > 600 { return true }
    in_all += length
    if from.day == day { on_the_day += length } else { dates = day - from.day }
  }

  in_all > 400 * dates or on_the_day > 400
}

// The towns and days that keepers are asked about for a doubtful day.
fn in_question(stops: [Stop], day: Int) -> List<(Int, Int)> {
  all = positions_on(stops, day)
  legs = if all.any(i => is_ride(stops, i)) { all.filter(i => is_on_foot(stops, i)) } else { all }
  [max(0, legs[0] - 1), legs[legs.size - 1]].map(i => (stops[i].town, stops[i].day))
}

// The distance, the first and last stops on foot, or else the first and last of all, and the
// breaks. `left_out` has the positions of the stops whose legs are.
fn reckon(lengths: [Int], stops: [Stop], left_out: [Int]) -> (Int, Stop, Stop, List<Break>) {
  var credited = Set<Int>(), on_foot = List<Stop>(), breaks = List<Break>()
  for i in 1..stops.size {
    paths = route(lengths, stops[i - 1].town, stops[i].town) else continue
    if not is_on_foot(stops, i) or left_out.has(i) { continue }
    for path in paths { credited.add(path) }
    if on_foot.last() is some(last) and last.town != stops[i - 1].town {
      breaks.push(Break { from: "{last.town}", to: "{stops[i - 1].town}" })
    }

    on_foot.extend(stops[i - 1..=i])
  }

  shown = if on_foot.is_empty() { stops } else { on_foot[..] }
  (credited.keys().sum(path => lengths[path]), shown[0], shown[shown.size - 1], breaks)
}

// A certificate's number is its place in the list of these.
data Granted {
  id: Text,
  is_bos: Bool,
  name: Text,
  distance: Int,
  first: Stop,
  last: Stop,
  breaks: List<Break>,
}

fn clashes(granted: [Granted], is_bos: Bool, first: Stop, last: Stop) -> Bool {
  granted.any(it => it.is_bos == is_bos and it.first.day <= last.day and first.day <= it.last.day)
}

// Returns the certificate that the walk should now have, if any.
fn take_through(
  admin: TestClient,
  walker: TestClient,
  name: Str,
  trip: Trip,
  lengths: [Int],
  is_merged: Bool,
  granted: [Granted],
) -> Granted? {
  if trip.stamps.is_empty() { return none }
  week = if trip.is_in_second_week { 8 } else { 1 }
  typed = List.filled_by(trip.stamps.size, i => Stop {
    town: trip.stamps[i].0,
    day: week + trip.stamps[i].1,
    is_marked: trip.marked.has(i),
    is_suspect: trip.suspect.has(i),
  })

  id = walker.send(Server.credentials.start("May"))
  for i, stop in typed {
    walker.send(Server.stamps.add(id, stop.town, may(stop.day), "Bar {i}", stop.is_marked))
  }

  stops = typed
    .map(stop => Stop { ..stop, town: if is_merged and stop.town == 5 { 3 } else { stop.town } })
    .sorted_by(stop => stop.day)
  (running_total, set_out, arrived, running_breaks) = reckon(lengths, stops, [])
  expect sheet_for(walker, id).summary.distance.units == running_total
  expect sheet_for(walker, id).breaks == running_breaks
  may_send = List.filled_by(stops.size, i => is_on_foot(stops, i)).has(true)
    and not clashes(granted, trip.is_bos, set_out, arrived)
  sending = walker.post_call(Server.credentials.send(version(walker, id)))
  expect (sending.status() == 200) == may_send
  if not may_send { return none }

  doubtful =
    Set.of(stops.map(stop => stop.day)).keys().filter(day => is_doubtful(lengths, stops, day))
  expect sheet_for(walker, id).walk.open_days().map(day => Int(day.date.day)) == doubtful
  expect Set.of(
    sheet_for(walker, id).stays.map(stay => (stay.visit.town, Int(stay.visit.date.day)))
  ) == Set.of(doubtful.flat_map(day => in_question(stops, day)))
  var left_out = List<Int>()
  for day in doubtful {
    expect certify(admin, id) fails e and e.message.starts_with("Rule on")
    all = positions_on(stops, day)
    on_foot = all.filter(i => is_on_foot(stops, i))
    suspect = on_foot.filter(i => stops[i].is_suspect)
    var verdict = Verdict.counted
    if trip.left_out.any(offset => week + offset == day) {
      verdict = :left_out
      left_out.extend(all)
    } else if on_foot.size > 1 and not suspect.is_empty() {
      verdict = :left_out_in_part(suspect.map(i => i - all[0]))
      left_out.extend(suspect)
    }

    rule_on(admin, id, day, verdict)
  }

  (distance, first, last, breaks) = reckon(lengths, stops, left_out)
  if distance == 0 {
    expect certify(admin, id) fails e and e.message == "None of this walk can be credited."
    return none
  }

  certify(admin, id)
  Granted { id, is_bos: trip.is_bos, name, distance, first, last, breaks }
}

fn compare(actions: [Action]) {
  play(() => {
    (admin, (ana, ana_id), (bo, _)) = (signed_in("admin"), invited("ana"), invited("bo"))
    for town in 1..=5 {
      _ = admin.send(Server.atlas.add_town(Town { name: "{town}" }))
    }

    for path, length in ring {
      admin.send(Server.atlas.add_path(path + 1, (path + 1) % 4 + 1, Km.units(length), ""))
    }

    var lengths = ring, anas_name = "ana", granted = List<Granted>()
    for turn, action in actions {
      is_merged = actions[..turn].has(:merge)
      match action {
        :walk(trip) => {
          outcome = if trip.is_bos {
            take_through(admin, bo, "bo", trip, lengths, is_merged, granted)
          } else {
            take_through(admin, ana, anas_name, trip, lengths, is_merged, granted)
          }

          if outcome is some(latest) { granted.push(latest) }
        }
        :remeasure => {
          was = Path { length: Km.units(lengths[0]) }
          lengths = remeasured_ring
          _ = admin.send(Server.atlas.change_path((1, 2), Edit.of(was, Path { length: 44 })))
        }
        :merge => if not is_merged { merge_towns(admin, "5", "3") }
        :rename_ana => {
          anas_name = admin.send(Server.people.rename(ana_id, Edit.of(anas_name, "{anas_name}!")))
        }
        :crash => {
          kill()
          start([])
        }
      }

      expect admin.send(Server.desk.list(:certified)).size == granted.size
      for i, Granted { id, is_bos, name, distance, first, last, breaks } in granted {
        sheet = if is_bos { sheet_for(bo, id) } else { sheet_for(ana, id) }
        certificate = sheet.certificate else panic("it was granted")
        expect (certificate.number, certificate.walker, certificate.by) == (i + 1, name, "Admin")
        expect certificate.distance.units == distance and sheet.summary.distance.units == distance
        expect certificate.breaks == breaks and sheet.breaks == breaks
        expect certificate.extent == Extent {
          from: "{first.town}",
          to: "{last.town}",
          first: may(first.day),
          last: may(last.day),
        }
      }
    }
  })
}

test "the desk agrees with a plain model" (actions: Actions, seed: u32) {
  set_time_limit(2m)
  compare(actions + List.filled_by(4, i => Action.walk(drawn_trip(seed +% u32(i)))))
}

fn trip(stamps: FewStamps, is_bos: Bool = false, is_in_second_week: Bool = false) -> Action {
  :walk(Trip { is_bos, is_in_second_week, stamps, left_out: [1] })
}

test "the desk agrees with that model on a busy month" {
  round_the_ring = trip([(1, 0), (2, 2), (3, 3), (4, 4), (2, 4)])
  compare([
    trip([(1, 0), (3, 1)]),
    round_the_ring,
    round_the_ring,
    :rename_ana,
    :remeasure,
    trip([(3, 4), (5, 0), (1, 1)], is_bos: true),
    :crash,
    trip([(1, 0), (2, 2), (4, 4)], is_in_second_week: true),
    :merge,
    trip([(2, 0), (5, 2), (3, 2), (4, 3)], is_bos: true, is_in_second_week: true),
  ])
}
