// Volunteers appoint hostel keepers to towns. It isn't a role, since most keepers also walk, and
// some look after hostels in several towns.
import calls
import fields
import server/backend { Staff, Tx }
import ../share/geography { TownId }
import ./ask_keepers
import ./atlas
import ./state { HostelName, Post, State }

pub data Keeper { person_id: Text, town_id: TownId, name: Text, town: Text, hostel: Text }

pub Keeper is fields.Fields

export query list(_: Staff, db: State) -> List<Keeper> {
  db.keepers.all().map(row => {
    (person_id, town_id) = row.key()
    Keeper {
      person_id,
      town_id,
      name: db.name_of(person_id),
      town: db.town_name(town_id),
      hostel: row.value().hostel,
    }
  })
}

// Appointing someone to the same town again corrects their hostel's name.
export mutation appoint(
  staff: Staff,
  edit db: State,
  edit tx: Tx,
  person_id: Text,
  town: TownId,
  hostel: HostelName,
) {
  _ = atlas.find_town(db, town, field: "town")
  if tx.members.get(person_id)?.disabled != false {
    fail calls.invalid("Choose someone who can sign in.", field: "person_id")
  }

  before = copy db
  db.keepers.put((person_id, town), Post { hostel })
  ask_keepers.about_atlas_change(before, db, staff, edit tx)
}

export mutation dismiss(_: Staff, edit db: State, person_id: Text, town: TownId) {
  atlas.check_not_merged(db, town)
  db.keepers.remove((person_id, town))
}

// For someone who can no longer sign in, so that no stay is left waiting for them.
pub fn dismiss_everywhere(edit db: State, person_id: Str) {
  for key in db.keepers.all().under(person_id).keys() { db.keepers.remove(key) }
}
