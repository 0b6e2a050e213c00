// Hostel keepers vouch for the doubtful stays in their towns.
import server/backend { Tx, User }
import ../share/days { Visit }
import ../share/geography { TownId }
import ../share/testimony { Note, Reply, Stay, Testimony }
import ../share/walk { Walk }
import ./access { Question }
import ./notices
import ./state { Answer, State }

// All that a keeper is shown of a walk. `reply` and `note` are their own.
pub data Request { question: Question, walker: Text, town: Text, reply: Reply?, note: Text }

// Gives the earliest first, as a guest book would.
pub fn requests_for(db: State, user: User) -> List<Request> {
  access.questions_for(db, user).sorted_by(question => question.visit.date).map(question => {
    given = db.answers.get(answer_key(question, user))
    Request {
      question,
      walker: db.name_of(question.walker_id),
      town: db.town_name(question.visit.town),
      reply: given?.reply,
      note: given?.note else "",
    }
  })
}

export query requests(user: User, db: State) -> List<Request> { requests_for(db, user) }

// A keeper may change their answer for as long as the walk is at the desk.
export mutation answer(user: User, edit db: State, question: Question, reply: Reply, note: Note) {
  post = access.post_to_answer(db, user, question)
  db.answers.put(answer_key(question, user), Answer { hostel: post.hostel, reply, note })
}

fn answer_key(question: Question, keeper: User) -> state.AnswerKey {
  (question.walker_id, question.visit.town, question.visit.date, keeper.id)
}

// The stays at each end of a walk's doubtful days, and any other that a keeper has denied.
pub fn stays_on(db: State, walker_id: Str, walk: Walk) -> List<Stay> {
  // While a walk has a stamp that a keeper has denied, the denial goes with it.
  claim every day in walk.days {
    every leg in day.legs {
      if is_denied(db, walker_id, leg.to) {
        any stay in result { stay.visit == leg.to and stay.is_disputed() }
      }
    }
  }

  in_doubt = Set.of(walk.doubtful_stays())
  stamped = Set.of(walk.days.flat_map(day => day.legs.map(leg => leg.to)))
  stamped.keys()
    .map(visit => stay_at(db, walker_id, visit))
    .filter(stay => in_doubt.has(stay.visit) or stay.is_disputed())
}

fn stay_at(db: State, walker_id: Str, visit: Visit) -> Stay {
  claim result.visit == visit
  claim if is_denied(db, walker_id, visit) { result.is_disputed() }

  answers = db.answers.all().under((Text(walker_id), visit.town, visit.date)).to_list()
  Stay {
    visit,
    has_keeper: not keepers_to_ask(db, walker_id, visit.town).is_empty(),
    testimonies: answers.map(((key, answer)) => {
      Answer { hostel, reply, note } = answer
      Testimony { keeper: db.name_of(key.3), hostel, reply, note }
    }),
  }
}

spec fn is_denied(db: State, walker_id: Text, visit: Visit) -> Bool {
  any keeper_id: Text {
    db.answers.row((walker_id, visit.town, visit.date, keeper_id))?.reply == :no_record
  }
}

pub fn ask_keepers(db: State, edit tx: Tx, walker_id: Str, stays: [Stay]) {
  claim tx.user_id == old tx.user_id and tx.role == old tx.role

  for stay in stays.filter(it => it.is_unanswered()) {
    for keeper_id in keepers_to_ask(db, walker_id, stay.visit.town) {
      notices.ask_keeper(edit tx, keeper_id)
    }
  }
}

fn keepers_to_ask(db: State, walker_id: Str, town: TownId) -> List<Text> {
  db.keepers.all_with_key(it => it.town, town).map(row => row.key().0).filter(id => id != walker_id)
}
