// Volunteers merge a town that was entered twice into the one that's kept.
import calls { Seen }
import server/backend { Staff, Tx }
import ../share/geography { Path, Stretch, TownId, stretch }
import ../share/merge { Merge, Side }
import ./ask_keepers
import ./atlas
import ./duplicates { Duplicates }
import ./loops
import ./state { Answer, AnswerKey, Answers, Keepers, Paths, State, in_town }

export query preview(_: Staff, db: State, duplicate: TownId, kept: TownId) -> Merge {
  merge_of(db, duplicate, kept)
}

fn merge_of(db: State, duplicate: TownId, kept: TownId) -> Merge {
  if duplicate == kept {
    fail calls.invalid("Choose two different towns.", field: "kept")
  }

  Merge { duplicate: side_of(db, duplicate), kept: side_of(db, kept) }
}

fn side_of(db: State, id: TownId) -> Side {
  town = atlas.find_town(db, id, field: "kept")
  var paths = Map<TownId, Path>()
  for row in db.paths.all() {
    (low, high) = row.key()
    if low == id { paths[high] = row.value() }
    if high == id { paths[low] = row.value() }
  }

  Side { id, town, paths }
}

// allow(mass-assignment): the merge that was seen is only compared.
export mutation merge(staff: Staff, edit db: State, edit tx: Tx, seen: Seen<Merge>) {
  before = copy db
  carry_out(edit db, seen)
  ask_keepers.about_atlas_change(before, db, staff, edit tx)
}

// The rules' proofs go by these claims, and don't read the code.
fn carry_out(edit db: State, seen: Seen<Merge>) {
  spec duplicate = seen.value.duplicate.id
  spec kept = seen.value.kept.id
  claim identical(db, State {
    ..old db,
    paths: db.paths,
    duplicates: db.duplicates,
    keepers: db.keepers,
    answers: db.answers,
  })

  claim if succeeds {
    duplicate != kept
      and (old db.duplicates).row(duplicate) is none
      and (old db.duplicates).row(kept) is none
  }

  claim if succeeds {
    is_recorded(old db.duplicates, db.duplicates, duplicate, kept)
      and are_moved(old db.paths, db.paths, duplicate, kept)
      and are_passed_on(old db.answers, db.answers, duplicate, kept)
  }

  // Whatever moves where, nobody is left walking to the duplicate, or rid of a denial.
  claim if succeeds {
    state.is_cut_off(db.paths, duplicate)
      and state.are_denials_kept(old db.answers, db.answers, duplicate, kept)
  }

  current = merge_of(db, seen.value.duplicate.id, seen.value.kept.id)
  seen.check_unchanged(
    current,
    message: "These towns or their paths have changed, so nothing was merged. Look again first.",
  )

  (from, into) = (current.duplicate.id, current.kept.id)
  move_paths(edit db.paths, from, into)
  check_no_close_loop(db, current)
  move_keepers(edit db.keepers, from, into)
  pass_answers(edit db.answers, from, into)
  record(edit db.duplicates, from, into)
}

// The kept town has its own path to each other town, or else the duplicate's. No other path
// changes.
spec fn are_moved(earlier: Paths, paths: Paths, duplicate: TownId, kept: TownId) -> Bool {
  every ends: Stretch {
    (low, high) = ends
    if low == duplicate or high == duplicate {
      paths.row(ends) is none
    } else if low < high and (low == kept or high == kept) and earlier.row(ends) is none {
      paths.row(ends) == earlier.row(stretch(duplicate, if low == kept { high } else { low }))
    } else {
      paths.row(ends) == earlier.row(ends)
    }
  }
}

fn move_paths(edit paths: Paths, duplicate: TownId, kept: TownId) {
  require duplicate != kept
  claim are_moved(old paths, paths, duplicate, kept)

  its_own = paths.all().keys().filter(ends => ends.0 == duplicate or ends.1 == duplicate)
  for at, ends in its_own {
    invariant every key: Stretch {
      source = stretch(duplicate, other_end(key, kept))
      paths.row(key)
        == if its_own[..at].has(key) {
          none
        } else if is_free(old paths, key, duplicate, kept) and its_own[..at].has(source) {
          (old paths).row(source)
        } else {
          (old paths).row(key)
        }
    }

    to = other_end(ends, duplicate)
    path = paths.get(ends) else panic("it was just listed")
    paths.remove(ends)

    // Every saved path has its lower end first, but the proof doesn't know that.
    if ends.0 < ends.1 and to != kept and not paths.has(stretch(kept, to)) {
      paths.put(stretch(kept, to), path)
    }
  }
}

fn other_end(ends: Stretch, town: TownId) -> TownId {
  if ends.0 == town { ends.1 } else { ends.0 }
}

// Whether a path of the duplicate's could move to this stretch.
spec fn is_free(paths: Paths, ends: Stretch, duplicate: TownId, kept: TownId) -> Bool {
  ends.0 < ends.1
    and (ends.0 == kept or ends.1 == kept)
    and other_end(ends, kept) != duplicate
    and paths.row(ends) is none
}

// This comes after every path has moved, since two of them may lie on one loop.
fn check_no_close_loop(db: State, shown: Merge) {
  for to, path in shown.duplicate.paths {
    if not shown.moves_path(to) { continue }
    ends = stretch(shown.kept.id, to)
    found = loops.close_loop(loops.without(copy db.paths, ends), ends, path.length) else continue
    (start, end) = found.longest().stretch()
    fail calls.invalid(
      "The path to {db.town_name(to)} would make two ways from {db.town_name(start)} to {db.town_name(end)} of about the same length, so nothing was merged. Correct or remove one of their paths first."
    ).with_code("close_loop")
  }
}

fn move_keepers(edit keepers: Keepers, duplicate: TownId, kept: TownId) {
  require duplicate != kept
  claim every person_id: Text, town: TownId {
    keepers.row((person_id, town))
      == if town == duplicate {
        none
      } else if town == kept and (old keepers).row((person_id, kept)) is none {
        (old keepers).row((person_id, duplicate))
      } else {
        (old keepers).row((person_id, town))
      }
  }

  appointed = keepers.all_with_key(it => it.town, duplicate).keys()
  for at, key in appointed {
    invariant every person_id: Text, town: TownId {
      has_moved = appointed[..at].has((person_id, duplicate))
      keepers.row((person_id, town))
        == if has_moved and town == duplicate {
          none
        } else if has_moved and town == kept and (old keepers).row((person_id, kept)) is none {
          (old keepers).row((person_id, duplicate))
        } else {
          (old keepers).row((person_id, town))
        }
    }

    post = keepers.get(key) else panic("it was just listed")
    keepers.remove(key)
    if not keepers.has((key.0, kept)) { keepers.put((key.0, kept), post) }
  }
}

spec fn are_passed_on(earlier: Answers, answers: Answers, duplicate: TownId, kept: TownId) -> Bool {
  every key: AnswerKey {
    answers.row(key) == prevailing(earlier, key, duplicate, kept)
  }
}

// In the kept town a "no record" prevails, and otherwise its own answer. No other answer changes.
spec fn prevailing(earlier: Answers, key: AnswerKey, duplicate: TownId, kept: TownId) -> Answer? {
  (own, other) = (earlier.row(key), earlier.row(in_town(key, duplicate)))
  is_replaced = own is none or (own?.reply == :vouched and other?.reply == :no_record)
  if key.1 == kept and is_replaced { other } else { own }
}

// The duplicate's rows stay too, for the certified walks that still have a stamp there.
fn pass_answers(edit answers: Answers, duplicate: TownId, kept: TownId) {
  require duplicate != kept
  claim are_passed_on(old answers, answers, duplicate, kept)

  given = answers.all().keys().filter(key => key.1 == duplicate)
  for at, source in given {
    invariant every key: AnswerKey {
      answers.row(key)
        == if given[..at].has(in_town(key, duplicate)) {
          prevailing(old answers, key, duplicate, kept)
        } else {
          (old answers).row(key)
        }
    }

    (answer, target) = (answers.get(source) else panic("it was just listed"), in_town(source, kept))
    prevails = match answers.get(target)?.reply {
      none => true
      some(:vouched) => answer.reply is :no_record
      some(:no_record) => false
    }

    if prevails { answers.put(target, answer) }
  }
}

// The duplicate's own duplicates go with it.
spec fn is_recorded(
  earlier: Duplicates,
  duplicates: Duplicates,
  duplicate: TownId,
  kept: TownId,
) -> Bool {
  every town: TownId {
    duplicates.row(town)
      == if town == duplicate or earlier.row(town) == duplicate {
        some(kept)
      } else {
        earlier.row(town)
      }
  }
}

fn record(edit duplicates: Duplicates, duplicate: TownId, kept: TownId) {
  claim is_recorded(old duplicates, duplicates, duplicate, kept)

  for (earlier, into) in duplicates.all().to_list() {
    if into == duplicate { duplicates.put(earlier, kept) }
  }

  duplicates.put(duplicate, kept)
}
