// A hostel keeper lists the doubtful stays in their towns, and answers for them.
import server/backend { Staff, Tx, User }
import server/members { Members }
import ../share/testimony { Note, Reply }
import ./access { Question }
import ./atlas
import ./state { Answer, AnswerKey, State, database }

// All that a keeper is shown of a walk. `reply` and `note` are their own.
pub data Request { question: Question, walker: Text, town: Text, reply: Reply?, note: Text }

// Gives the earliest first, as a guest book would.
pub fn requests_for(db: State, everyone: Members, user: User) -> List<Request> {
  access.questions_for(db, everyone, user)
    .sorted_by(question => question.visit.date)
    .map(question => {
      given = db.answers.get(answer_key(question, user))
      Request {
        question,
        walker: db.name_of(question.walker_id),
        town: db.town_name(question.visit.town),
        reply: given?.reply,
        note: given?.note else "",
      }
    })
}

export query requests(user: User) -> List<Request> {
  requests_for(database.state(), database.members(), user)
}

// A keeper may change their answer for as long as the walk is at the desk.
export mutation answer(
  user: User,
  edit db: State,
  edit tx: Tx,
  question: Question,
  reply: Reply,
  note: Note,
) {
  atlas.check_not_merged(db, question.visit.town)
  post = access.post_to_answer(db, tx.members, user, question)
  db.answers.put(answer_key(question, user), Answer { hostel: post.hostel, reply, note })
}

fn answer_key(question: Question, keeper: User) -> AnswerKey {
  (question.walker_id, question.visit.town, question.visit.date, keeper.id)
}
