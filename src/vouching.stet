// Hostel keepers vouch for the doubtful stays in their towns.
import server/backend { Staff, Tx, User }
import server/members { Members }
import ../share/days { Visit }
import ../share/geography { TownId }
import ../share/testimony { Note, Reply, Stay, Testimony }
import ../share/walk { Walk }
import ./access { Question }
import ./atlas
import ./notices
import ./state { Answer, AnswerKey, State, database, in_town }

// All that a keeper is shown of a walk. `reply` and `note` are their own.
pub data Request { question: Question, walker: Text, town: Text, reply: Reply?, note: Text }

// Gives the earliest first, as a guest book would.
pub fn requests_for(db: State, everyone: Members, user: User) -> List<Request> {
  access.questions_for(db, everyone, user)
    .sorted_by(question => question.visit.date)
    .map(question => {
      given = db.answers.get(answer_key(question, user))
      Request {
        question,
        walker: db.name_of(question.walker_id),
        town: db.town_name(question.visit.town),
        reply: given?.reply,
        note: given?.note else "",
      }
    })
}

export query requests(user: User) -> List<Request> {
  requests_for(database.state(), database.members(), user)
}

// A keeper may change their answer for as long as the walk is at the desk.
export mutation answer(
  user: User,
  edit db: State,
  edit tx: Tx,
  question: Question,
  reply: Reply,
  note: Note,
) {
  atlas.check_not_merged(db, question.visit.town)
  post = access.post_to_answer(db, tx.members, user, question)
  db.answers.put(answer_key(question, user), Answer { hostel: post.hostel, reply, note })
}

fn answer_key(question: Question, keeper: User) -> AnswerKey {
  (question.walker_id, question.visit.town, question.visit.date, keeper.id)
}

// The stays at each end of a walk's doubtful days, and any other that a keeper has denied.
pub fn stays_on(db: State, walker_id: Str, walk: Walk) -> List<Stay> {
  // While a walk has a stamp that a keeper has denied, the denial goes with it.
  claim every day in walk.days {
    every leg in day.legs {
      if is_denied(db, walker_id, leg.to) {
        any stay in result { stay.visit == leg.to and stay.is_disputed() }
      }
    }
  }

  in_doubt = Set.of(walk.doubtful_stays())
  stamped = Set.of(walk.days.flat_map(day => day.legs.map(leg => leg.to)))
  prove every day in walk.days {
    every leg in day.legs { stamped.keys().has(leg.to) }
  }

  stamped.keys()
    .map(visit => stay_at(db, walker_id, visit))
    .filter(stay => in_doubt.has(stay.visit) or stay.is_disputed())
}

fn stay_at(db: State, walker_id: Str, visit: Visit) -> Stay {
  claim result.visit == visit
  claim if is_denied(db, walker_id, visit) { result.is_disputed() }

  answers = db.answers.all().under((Text(walker_id), visit.town, visit.date)).to_list()
  Stay {
    visit,
    has_keeper: not keepers_to_ask(db, walker_id, db.kept_town(visit.town)).is_empty(),
    testimonies: answers.map(((key, answer)) => {
      Answer { hostel, reply, note } = answer
      Testimony { keeper: db.name_of(key.3), hostel, reply, note }
    }),
  }
}

spec fn is_denied(db: State, walker_id: Text, visit: Visit) -> Bool {
  any keeper_id: Text {
    db.answers.row((walker_id, visit.town, visit.date, keeper_id))?.reply == :no_record
  }
}

// ## Asking

// Mails the keepers who are needed for a walk that has just been sent.
pub fn ask_keepers(db: State, edit tx: Tx, walker_id: Str, in_doubt: [Visit]) {
  claim tx.user_id == old tx.user_id and tx.role == old tx.role

  for key in missing_answers(db, walker_id, in_doubt) { notices.ask_keeper(edit tx, key.3) }
}

// Mails the keepers whom a change to the towns, paths or appointments has given a new stay to
// answer.
pub fn ask_newly_needed(before: State, after: State, staff: Staff, edit tx: Tx) {
  claim tx.user_id == old tx.user_id and tx.role == old tx.role

  // A stay isn't new just because its town has been merged.
  awaited = awaited_answers(before, access.at_stage(before, tx.members, staff, :at_desk))
  earlier = Set.of(awaited.map(key => in_town(key, after.kept_town(key.1))))
  for key in awaited_answers(after, access.at_stage(after, tx.members, staff, :at_desk)) {
    if not earlier.has(key) { notices.ask_keeper(edit tx, key.3) }
  }
}

// Mails the keepers who are needed for the waiting walks of someone who has just been enabled.
pub fn ask_again(db: State, staff: Staff, edit tx: Tx, walker_id: Str) {
  claim tx.user_id == old tx.user_id and tx.role == old tx.role

  waiting = access.sent_by(db, staff, walker_id).filter(found => found.credential.stage is :at_desk)
  for key in awaited_answers(db, waiting) { notices.ask_keeper(edit tx, key.3) }
}

fn awaited_answers(db: State, waiting: [access.Found]) -> List<AnswerKey> {
  network = db.network()
  waiting.flat_map(found => {
    missing_answers(db, found.owner, found.credential.walk(network, db.duplicates).doubtful_stays())
  })
}

// A town may have several hostels, so one keeper's answer doesn't stand for another's.
fn missing_answers(db: State, walker_id: Str, in_doubt: [Visit]) -> List<AnswerKey> {
  wanted = in_doubt.flat_map(visit => {
    keepers_to_ask(db, walker_id, visit.town)
      .map(keeper_id => { (Text(walker_id), visit.town, visit.date, copy keeper_id) })
  })

  wanted.filter(key => not db.answers.has(key))
}

fn keepers_to_ask(db: State, walker_id: Str, town: TownId) -> List<Text> {
  db.keepers.all_with_key(it => it.town, town).map(row => row.key().0).filter(id => id != walker_id)
}
