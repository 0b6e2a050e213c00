// Who may see and do what. Queries and mutations get credentials from these functions, and don't
// test the user themselves. An export that takes `Staff` is for volunteers alone.
import calls
import server/backend { Staff, Tx, User }
import server/members { Members }
import server/private_rows { Private }
import ../share/credential { Stage }
import ../share/days { Visit }
import ./roles { Role }
import ./state { Credential, Post, State, is_disabled }

pub fn is_volunteer(user: User) -> Bool { user.role >= Role.volunteer.rank() }

// A copy of a saved credential, for someone who may see it.
pub data Found { id: Text, owner: Text, credential: Credential }

pub spec fn Found.is_saved_in(self, db: State) -> Bool {
  db.credentials.row(@id) is some(stored) and identical(stored, Private(@owner, @credential))
}

pub fn Found.save(self, edit db: State) {
  next = Credential { ..@credential, revision: @credential.revision + 1 }
  db.credentials.put(@id, Private(@owner, next))
}

// ## Walkers

pub fn read_own(user: User, stored: Private<Credential>) -> Credential? {
  claim if result is not none { stored.owner == user.id }

  stored.read(private_rows.read_as(user.id))
}

// A stranger is told the same as if there were no such credential.
pub fn own(db: State, user: User, id: Str) -> Found {
  claim succeeds == (db.credentials.row(id)?.owner == user.id)
  claim if fails refusal { identical(refusal, no_such_walk()) }

  stored = db.credentials.get(id) else fail no_such_walk()
  credential = read_own(user, stored) else fail no_such_walk()
  Found { id, owner: stored.owner, credential }
}

pub fn own_credentials(db: State, user: User) -> List<Found> {
  db.credentials.all_with_key(it => it.owner, user.id).keys().map(id => own(db, user, id))
}

pub fn editable(db: State, user: User, id: Str) -> Found {
  claim if succeeds {
    result.is_saved_in(db) and result.owner == user.id and result.credential.grant is none
  }

  found = own(db, user, id)
  match found.credential.stage {
    :draft | :returned => found
    :at_desk => fail calls.forbidden("This walk is at the desk. Take it back to change it.")
    :certified => fail calls.forbidden("This walk has its certificate, so it can't be changed.")
  }
}

// ## Volunteers

pub fn read_sent(_: Staff, stored: Private<Credential>) -> Credential? {
  claim if result is some(credential) { credential.stage is not :draft }

  credential = try stored.read(private_rows.read_as(stored.owner))
  if credential.stage is :draft { none } else { credential }
}

fn find_sent(db: State, staff: Staff, id: Str) -> Found? {
  stored = try db.credentials.get(id)
  Found { id, owner: stored.owner, credential: try read_sent(staff, stored) }
}

// A volunteer is told the same of a draft as if there were no such credential.
pub fn sent(db: State, staff: Staff, id: Str) -> Found {
  claim if succeeds { result.credential.stage is not :draft }
  claim if fails refusal { identical(refusal, not_at_the_desk()) }

  find_sent(db, staff, id) else fail not_at_the_desk()
}

pub fn at_stage(db: State, everyone: Members, staff: Staff, stage: Stage) -> List<Found> {
  ids_at(db, everyone, stage).filter_map(id => find_sent(db, staff, id))
}

// Every list and count starts here, so a disabled walker's waiting walks are never rebuilt for one.
fn ids_at(db: State, everyone: Members, stage: Stage) -> List<Text> {
  var ids = List<Text>()
  for row in db.credentials.all_with_key(it => it.stage, stage.name) {
    if stage is :at_desk and is_disabled(everyone, row.value().owner) { continue }
    ids.push(row.key())
  }

  ids
}

pub fn sent_by(db: State, staff: Staff, walker_id: Str) -> List<Found> {
  // None of their certificates is missed.
  claim every id: Text {
    if db.credentials.row(id) is some(row)
        and row.owner == walker_id
        and state.certificate_of(row) is some(certificate) {
      any found in result { found.credential.grant?.certificate == certificate }
    }
  }

  db.credentials
    .all_with_key(it => it.owner, walker_id)
    .keys()
    .filter_map(id => find_sent(db, staff, id))
}

pub fn count_at_the_desk(db: State, everyone: Members, user: User) -> Int {
  if is_volunteer(user) { ids_at(db, everyone, :at_desk).size } else { 0 }
}

// The page asks this too, so it offers only what the server would allow.
pub fn decision_refusal(everyone: Members, volunteer_id: Str, found: Found) -> Str? {
  claim (result is none)
    == (found.credential.stage is :at_desk
      and found.owner != volunteer_id
      and not is_disabled(everyone, found.owner))

  match found.credential.stage {
    :certified => "This walk has been certified."
    :draft | :returned => "This walk is back with its walker."
    :at_desk if found.owner == volunteer_id =>
      "This is your own walk, so another volunteer has to review it."
    :at_desk if is_disabled(everyone, found.owner) =>
      "This walker has been disabled, so their walk is set aside."
    :at_desk => none
  }
}

// The rules go by `tx`, and a proof doesn't know that it names the same person as `staff`. It's
// taken with `edit` so that their proofs go by these claims, and don't read the lookups.
pub fn to_decide(db: State, staff: Staff, edit tx: Tx, id: Str) -> Found {
  claim identical(tx, old tx)
  claim if succeeds {
    result.is_saved_in(db)
      and result.owner != tx.user_id
      and not is_disabled(tx.members, result.owner)
      and result.credential.stage is :at_desk
      and result.credential.grant is none
  }

  found = sent(db, staff, id)
  if decision_refusal(tx.members, tx.user_id, found) is some(reason) {
    fail calls.forbidden(reason)
  }

  found
}

// ## Keepers

// Did this walker stay in this town on this date?
pub data Question { walker_id: Text, visit: Visit }

pub fn is_keeper(db: State, user: User) -> Bool { db.keepers.count_under(user.id) > 0 }

// This is all that a keeper gets from other people's credentials. With `about`, only that walker's
// walks are rebuilt.
pub fn questions_for(
  db: State,
  everyone: Members,
  user: User,
  about: Str? = none,
) -> List<Question> {
  claim every question in result {
    question.walker_id != user.id and db.keepers.row((user.id, question.visit.town)) is not none
  }

  if not is_keeper(db, user) { return [] }
  network = db.network()
  var questions = Set<Question>()
  for id in ids_at(db, everyone, :at_desk) {
    stored = db.credentials.get(id) else panic("it was just listed")
    if about is some(walker_id) and stored.owner != walker_id { continue }
    credential = stored.read(private_rows.read_as(stored.owner)) else continue
    stamps = credential.shown_stamps(db.duplicates)
    if stored.owner == user.id or not stamps.any(stamp => db.keepers.has((user.id, stamp.town))) {
      continue
    }

    // A denial counts against the walker on an ordinary day too, so its keeper can still change it.
    denied = stamps.map(stamp => stamp.visit()).filter(visit => {
      db.answers.get((stored.owner, visit.town, visit.date, user.id))?.reply == :no_record
    })

    for visit in credential.walk(network, db.duplicates).doubtful_stays() + denied {
      if db.keepers.has((user.id, visit.town)) {
        questions.add(Question { walker_id: stored.owner, visit })
      }
    }
  }

  questions.keys()
}

// Every question that wasn't asked gets the same refusal, so guessing tells a keeper nothing.
pub fn post_to_answer(db: State, everyone: Members, user: User, question: Question) -> Post {
  post = db.keepers.get((user.id, question.visit.town))
    else fail calls.forbidden("You can only vouch for stays in a town where you're a keeper.")
  if question.walker_id == user.id { fail calls.forbidden("You can't vouch for your own stay.") }
  if not questions_for(db, everyone, user, about: question.walker_id).has(question) {
    fail calls.not_found("The desk isn't asking about that stay any more.")
  }

  post
}

fn no_such_walk() -> calls.CallError { calls.not_found("There's no such walk.") }

fn not_at_the_desk() -> calls.CallError {
  calls.not_found("That walk isn't at the desk. Its walker may have taken it back.")
}
