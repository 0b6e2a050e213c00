// Volunteers merge a town that was entered twice into the one that's kept.
import calls { Seen }
import server/backend { Staff, Tx }
import ../share/geography { Path, Stretch, TownId, stretch }
import ../share/merge { Merge, Side }
import ./atlas
import ./duplicates { Duplicates }
import ./loops
import ./state { Answers, Keepers, Paths, State }
import ./vouching

export query preview(_: Staff, db: State, duplicate: TownId, kept: TownId) -> Merge {
  merge_of(db, duplicate, kept)
}

fn merge_of(db: State, duplicate: TownId, kept: TownId) -> Merge {
  if duplicate == kept {
    fail calls.invalid("Choose two different towns.", field: "kept")
  }

  Merge { duplicate: side_of(db, duplicate), kept: side_of(db, kept) }
}

fn side_of(db: State, id: TownId) -> Side {
  town = atlas.find_town(db, id, field: "kept")
  var paths = Map<TownId, Path>()
  for row in db.paths.all() {
    (low, high) = row.key()
    if low == id { paths[high] = row.value() }
    if high == id { paths[low] = row.value() }
  }

  Side { id, town, paths }
}

// allow(mass-assignment): the merge that was seen is only compared.
export mutation merge(staff: Staff, edit db: State, edit tx: Tx, seen: Seen<Merge>) {
  before = copy db
  carry_out(edit db, seen)
  vouching.ask_newly_needed(before, db, staff, edit tx)
}

fn carry_out(edit db: State, seen: Seen<Merge>) {
  current = merge_of(db, seen.value.duplicate.id, seen.value.kept.id)
  seen.check_unchanged(
    current,
    message: "These towns or their paths have changed, so nothing was merged. Look again first.",
  )

  (duplicate, kept) = (current.duplicate.id, current.kept.id)
  move_paths(edit db.paths, current)
  check_no_close_loop(db, current)
  move_keepers(edit db.keepers, duplicate, kept)
  pass_answers(edit db.answers, duplicate, kept)
  record(edit db.duplicates, duplicate, kept)
}

fn move_paths(edit paths: Paths, shown: Merge) {
  for to, path in shown.duplicate.paths {
    paths.remove(stretch(shown.duplicate.id, to))
    if shown.moves_path(to) { paths.put(stretch(shown.kept.id, to), path) }
  }
}

// This comes after every path has moved, since two of them may lie on one loop.
fn check_no_close_loop(db: State, shown: Merge) {
  for to, path in shown.duplicate.paths {
    if not shown.moves_path(to) { continue }
    ends = stretch(shown.kept.id, to)
    found = loops.close_loop(loops.without(copy db.paths, ends), ends, path.length) else continue
    (start, end) = found.longest().stretch()
    fail calls.invalid(
      "The path to {db.town_name(to)} would make two ways from {db.town_name(start)} to {db.town_name(end)} of about the same length, so nothing was merged. Correct or remove one of their paths first."
    ).with_code("close_loop")
  }
}

fn move_keepers(edit keepers: Keepers, duplicate: TownId, kept: TownId) {
  for ((person_id, _), post) in keepers.all_with_key(it => it.town, duplicate).to_list() {
    keepers.remove((person_id, duplicate))
    if not keepers.has((person_id, kept)) { keepers.put((person_id, kept), post) }
  }
}

// The duplicate's rows stay too, for the certified walks that still have a stamp there.
fn pass_answers(edit answers: Answers, duplicate: TownId, kept: TownId) {
  for ((walker_id, town, date, keeper_id), answer) in answers.all().to_list() {
    if town != duplicate { continue }
    key = (walker_id, kept, date, keeper_id)
    prevails = match answers.get(key)?.reply {
      none => true
      some(:vouched) => answer.reply is :no_record
      some(:no_record) => false
    }

    if prevails { answers.put(key, answer) }
  }
}

// The duplicate's own duplicates go with it.
fn record(edit duplicates: Duplicates, duplicate: TownId, kept: TownId) {
  for (earlier, into) in duplicates.all().to_list() {
    if into == duplicate { duplicates.put(earlier, kept) }
  }

  duplicates.put(duplicate, kept)
}
