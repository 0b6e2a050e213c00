// Works out which keepers to mail. There's a function for each kind of change that can give one a
// new stay to answer, and notices.stet sends the mail.
import server/backend { Staff, Tx }
import ../share/days { Visit }
import ./access
import ./notices
import ./state { AnswerKey, State, in_town }

// Asks for every answer that this one walk lacks.
pub fn about_sent_walk(db: State, edit tx: Tx, walker_id: Str, in_doubt: [Visit]) {
  claim tx.user_id == old tx.user_id and tx.role == old tx.role

  for key in missing_answers(db, walker_id, in_doubt) { notices.ask_keeper(edit tx, key.3) }
}

// A change to the towns, paths or appointments can touch any waiting walk. So this asks only for
// the answers that weren't awaited before it.
pub fn about_atlas_change(before: State, after: State, staff: Staff, edit tx: Tx) {
  claim tx.user_id == old tx.user_id and tx.role == old tx.role

  // A stay isn't new just because its town has been merged.
  awaited = awaited_answers(before, access.at_stage(before, tx.members, staff, :at_desk))
  earlier = Set.of(awaited.map(key => in_town(key, after.kept_town(key.1))))
  for key in awaited_answers(after, access.at_stage(after, tx.members, staff, :at_desk)) {
    if not earlier.has(key) { notices.ask_keeper(edit tx, key.3) }
  }
}

// Their waiting walks were off the keepers' lists, so this asks for every answer that those lack.
pub fn about_enabled_walker(db: State, staff: Staff, edit tx: Tx, walker_id: Str) {
  claim tx.user_id == old tx.user_id and tx.role == old tx.role

  waiting = access.sent_by(db, staff, walker_id).filter(found => found.credential.stage is :at_desk)
  for key in awaited_answers(db, waiting) { notices.ask_keeper(edit tx, key.3) }
}

fn awaited_answers(db: State, waiting: [access.Found]) -> List<AnswerKey> {
  network = db.network()
  waiting.flat_map(found => {
    missing_answers(db, found.owner, found.credential.walk(network, db.duplicates).doubtful_stays())
  })
}

// A town may have several hostels, so one keeper's answer doesn't stand for another's.
fn missing_answers(db: State, walker_id: Str, in_doubt: [Visit]) -> List<AnswerKey> {
  wanted = in_doubt.flat_map(visit => {
    db.keepers_to_ask(walker_id, visit.town)
      .map(keeper_id => { (Text(walker_id), visit.town, visit.date, copy keeper_id) })
  })

  wanted.filter(key => not db.answers.has(key))
}
