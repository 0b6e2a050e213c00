// Who may see and do what. Queries and mutations get credentials from these functions, and don't
// test the user themselves. An export that takes `Staff` is for volunteers alone.
import calls
import server/backend { User }
import server/private_rows { Private }
import ./roles { Role }
import ./state { Credential, State }

pub fn is_volunteer(user: User) -> Bool { user.role >= Role.volunteer.rank() }

// A copy of a saved credential, for someone who may see it.
pub data Found { id: Text, owner: Text, credential: Credential }

pub fn Found.save(self, edit db: State) {
  next = Credential { ..@credential, revision: @credential.revision + 1 }
  db.credentials.put(@id, Private(@owner, next))
}

// ## Walkers

pub fn read_own(user: User, stored: Private<Credential>) -> Credential? {
  claim if result is not none { stored.owner == user.id }

  stored.read(private_rows.read_as(user.id))
}

// A stranger is told the same as if there were no such credential.
pub fn own(db: State, user: User, id: Str) -> Found {
  stored = db.credentials.get(id) else fail no_such_walk()
  credential = read_own(user, stored) else fail no_such_walk()
  Found { id, owner: stored.owner, credential }
}

pub fn own_credentials(db: State, user: User) -> List<Found> {
  db.credentials.all_with_key(it => it.owner, user.id).keys().map(id => own(db, user, id))
}

pub fn editable(db: State, user: User, id: Str) -> Found {
  found = own(db, user, id)
  match found.credential.stage {
    :draft | :returned => found
    :at_desk => fail calls.forbidden("This walk is at the desk. Take it back to change it.")
    :certified => fail calls.forbidden("This walk has its certificate, so it can't be changed.")
  }
}

fn no_such_walk() -> calls.CallError { calls.not_found("There's no such walk.") }
