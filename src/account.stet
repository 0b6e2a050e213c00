// Joining, signing in, and a user's own account.
import calls
import server/backend { Password, Session, User }
import ./access
import ./account_mail
import ./roles { Role }
import ./state { State, UserName, database }
import ./vouching

// What the frame around every screen shows.
pub data Me {
  name: Text,
  is_volunteer: Bool,
  is_keeper: Bool,
  at_the_desk: Int,
  stays_to_answer: Int,
}

export query me(user: User) -> Me {
  (db, everyone) = (database.state(), database.members())
  Me {
    name: db.name_of(user.id),
    is_volunteer: access.is_volunteer(user),
    is_keeper: access.is_keeper(db, user),
    at_the_desk: access.count_at_the_desk(db, everyone, user),
    stays_to_answer: vouching.requests_for(db, everyone, user)
      .count(request => request.reply is none),
  }
}

export query is_admin(user: User) -> Bool { user.role >= Role.admin.rank() }

// The page calls this twice: the first call mails a code, and the second brings it. Without that, a
// stranger could take someone's address, and be given their records by volunteers who go by it.
// Their name is saved in the transaction that adds them.
export mutation join(
  edit session: Session,
  name: UserName,
  email: Text,
  password: Password,
  code: Text?,
) by anyone {
  safe to repeat

  account_mail.check_can_send()
  backend.sign_up_with_code(edit session, email, password, code, database, (draft, user) => {
    draft.state.names.insert(user.id, name)
  })
}

export mutation sign_in(edit session: Session, email: Text, password: Password) by anyone {
  safe to repeat

  backend.sign_in(edit session, email, password, database)
}

export mutation change_password(
  edit session: Session,
  user: User,
  old_password: Password,
  new_password: Password,
) {
  backend.change_password(edit session, user, old_password, new_password, database, (_, _) => {})
}
