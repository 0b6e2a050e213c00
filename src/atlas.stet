// The towns, which everyone reads and volunteers keep up to date.
import calls { Edit }
import unicode
import server/backend { Staff, User }
import ../share/geography { Town, TownId, TownName }
import ./state { State }

pub data Atlas { towns: Map<TownId, Town> }

export query whole(_: User, db: State) -> Atlas { Atlas { towns: db.towns.all().to_map() } }

// allow(mass-assignment): a volunteer sets all of a town.
export mutation add_town(_: Staff, edit db: State, town: Town) -> TownId {
  id = db.towns.size() + 1  // Towns are never removed, so this is new.
  db.towns.insert(id, checked(db, id, town))
  id
}

// allow(mass-assignment): a volunteer sets all of a town.
export mutation change_town(_: Staff, edit db: State, id: TownId, change: Edit<Town>) -> Town {
  town = checked(db, id, change.over(find_town(db, id, field: "name")))
  db.towns.put(id, town)
  town
}

pub fn find_town(db: State, id: TownId, field: Str) -> Town {
  db.towns.get(id) else fail calls.invalid("Choose one of the listed towns.", field: field)
}

// Trims the town's name, and refuses one that another town has.
fn checked(db: State, id: TownId, town: Town) -> Town {
  name =
    TownName.of(unicode.trim(town.name)) else fail calls.invalid("Enter a name.", field: "name")
  if db.towns.find(it => it.name, state.name_key(name)) is some((other_id, other))
      and other_id != id {
    fail calls.invalid("{other.name} is already listed.", field: "name")
  }

  Town { ..town, name }
}
