// The towns and paths, which everyone reads and volunteers keep up to date.
import calls { Edit, Seen }
import json { Json }
import unicode
import server/backend { Staff, Tx, User }
import ../share/geography { Length, Path, Stretch, Town, TownId, TownName, CaminoName, stretch }
import ../share/loop_of_paths { Loop }
import ./ask_keepers
import ./loops
import ./main_caminos
import ./refusals
import ./state { Paths, State }
import ./visible_text { looks_blank }

pub data ListedPath { key ends: Stretch, path: Path }
pub data Duplicate { town: Town, kept: TownId }

// A town that has been merged into another is among the `duplicates`, and not the `towns`.
pub data Atlas {
  towns: Map<TownId, Town>,
  paths: List<ListedPath>,
  duplicates: Map<TownId, Duplicate> = Map(),
}

export query whole(_: User, db: State) -> Atlas {
  paths = db.paths.all().map(row => ListedPath { ends: row.key(), path: row.value() })
  var known = Atlas { towns: Map(), paths }
  for (id, town) in db.towns.all().to_list() {
    if db.duplicates.get(id) is some(kept) {
      known.duplicates[id] = Duplicate { town, kept }
    } else {
      known.towns[id] = town
    }
  }

  known
}

export mutation load_main_caminos(_: Staff, edit db: State) {
  if db.towns.size() > 0 { fail calls.invalid("Some towns have already been entered.") }
  main_caminos.add_to(edit db)
}

// ## Towns

// allow(mass-assignment): a volunteer sets all of a town.
export mutation add_town(_: Staff, edit db: State, town: Town) -> TownId {
  db.add_town(checked(db, none, town))
}

// allow(mass-assignment): a volunteer sets all of a town.
export mutation change_town(_: Staff, edit db: State, id: TownId, change: Edit<Town>) -> Town {
  town = checked(db, id, change.over(find_town(db, id, field: "name")))
  db.towns.put(id, town)
  town
}

pub fn find_town(db: State, id: TownId, field: Str) -> Town {
  check_not_merged(db, id, field: field)
  db.towns.get(id) else fail calls.invalid("Choose one of the listed towns.", field: field)
}

pub fn check_not_merged(db: State, id: TownId, field: Str? = none) {
  kept = db.duplicates.get(id) else return
  fail calls.invalid("{db.town_name(id)} has been merged into {db.town_name(kept)}.", field: field)
}

// Trims a new name, and refuses one that's blank or that another town has. A saved one may stay.
fn checked(db: State, id: TownId?, town: Town) -> Town {
  if id is some(own) and db.town_name(own) == town.name { return town }
  blank = calls.invalid(refusals.town_name, field: "name")
  name = TownName.of(unicode.trim(town.name)) else fail blank
  if looks_blank(name) { fail blank }
  others = db.towns_named(name).filter(it => id != db.kept_town(it))
  if others.first_where(it => not db.duplicates.has(it)) is some(other) {
    fail calls.invalid("{db.town_name(other)} is already listed.", field: "name")
  }

  for other in others { check_not_merged(db, other, field: "name") }

  Town { ..town, name }
}

// ## Paths

// A new path makes no route longer, so it puts no stay in doubt.
export mutation add_path(
  _: Staff,
  edit db: State,
  from: TownId,
  to: TownId,
  length: Length,
  way: CaminoName,
) {
  (start, end) = (find_town(db, from, field: "from"), find_town(db, to, field: "to"))
  if from == to {
    fail calls.invalid("Choose two different towns.", field: "to")
  }

  if db.paths.has(stretch(from, to)) {
    fail calls.invalid(
      "A path already joins {start.name} and {end.name}. Enter a variant through a town of its own."
    )
  }

  save_unasked(edit db.paths, stretch(from, to), Path { length, way })
}

// allow(mass-assignment): a volunteer sets all of a path.
export mutation change_path(
  staff: Staff,
  edit db: State,
  edit tx: Tx,
  ends: Stretch,
  change: Edit<Path>,
) -> Path {
  path = change.over(db.paths.get(ends) else fail calls.not_found("That path has been removed."))
  before = copy db
  save_unasked(edit db.paths, ends, path)
  ask_keepers.about_atlas_change(before, db, staff, edit tx)
  path
}

// The page looks for a loop first, so it's only refused if the paths have just changed.
fn save_unasked(edit paths: Paths, ends: Stretch, path: Path) {
  claim succeeds == (loops.close_loop(old paths, ends, path.length) is none)
  claim paths.differs_only_at(old paths, ends)

  if loops.close_loop(paths, ends, path.length) is not none {
    fail calls.invalid("That path may be the same ground as others. Save it again to see them.")
      .with_code("close_loop")
  }

  paths.put(ends, path)
}

// allow(mass-assignment): the path that was seen is only compared.
export mutation remove_path(staff: Staff, edit db: State, edit tx: Tx, seen: Seen<ListedPath>) {
  ends = seen.value.ends
  for town in [ends.0, ends.1] { check_not_merged(db, town) }  // The path may only have moved.
  path = db.paths.get(ends) else return
  seen.check_unchanged(ListedPath { ends, path })
  before = copy db
  db.paths.remove(ends)
  ask_keepers.about_atlas_change(before, db, staff, edit tx)
}

// ## Close loops

// A path that a volunteer has entered, and what they saw between those towns before.
pub data Entry { from: TownId, to: TownId, was: Path?, path: Path }

pub type Choice = same_ground | separate_routes

// A request still names it as its button does.
pub Choice is Json { separate_routes as "separate_ways" }

// allow(mass-assignment): nothing is saved.
export query loop_made_by(_: Staff, db: State, entry: Entry) -> Loop? { entry.loop_in(db.paths) }

// An entry that's out of date has none, since it can't be saved at all.
fn Entry.loop_in(self, paths: Paths) -> Loop? {
  ends = stretch(@from, @to)
  if paths.get(ends) != @was { return none }
  loops.close_loop(paths, ends, @path.length)
}

// allow(mass-assignment): a volunteer sets all of a path.
export mutation settle_loop(
  staff: Staff,
  edit db: State,
  edit tx: Tx,
  entry: Entry,
  shown: Loop,
  choice: Choice,
) {
  before = copy db
  save_as_chosen(edit db.paths, entry, shown, choice)
  ask_keepers.about_atlas_change(before, db, staff, edit tx)
}

fn save_as_chosen(edit paths: Paths, entry: Entry, shown: Loop, choice: Choice) {
  spec entered = stretch(entry.from, entry.to)
  claim if succeeds {
    loops.close_loop(old paths, entered, entry.path.length) == shown
  }

  // The path is saved, the same ground loses its longest path, and no other is touched.
  claim if succeeds {
    every key: Stretch {
      if choice is :same_ground and key == shown.longest().stretch() {
        paths.row(key) is none
      } else if key == entered {
        paths.row(key) == entry.path
      } else {
        paths.row(key) == (old paths).row(key)
      }
    }
  }

  if entry.loop_in(paths) != shown {
    fail calls.invalid(
      "These paths have changed since you were asked, so nothing was saved. Cancel, and enter yours again."
    )
  }

  paths.put(stretch(entry.from, entry.to), entry.path)
  if choice is :same_ground { paths.remove(shown.longest().stretch()) }
}
