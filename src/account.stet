// Joining, signing in, and a user's own account.
import calls
import server/backend { Password, Session, User }
import ../share/joining { anyone_may_join }
import ../share/sides { Side }
import ./account_mail
import ./names
import ./roles { Role }
import ./state { database, State, UserName }

pub fn name_of(db: State, user_id: Str) -> Text { db.names.get(user_id) else "" }

// `side` is none for a clerk, and for someone who is waiting for a seat.
pub data Me { name: Text, side: Side?, is_clerk: Bool, is_admin: Bool, is_former_clerk: Bool }

export query me(user: User, db: State) -> Me {
  Me {
    name: name_of(db, user.id),
    side: db.seats.get(user.id),
    is_clerk: user.role >= Role.clerk.rank(),
    is_admin: user.role >= Role.admin.rank(),
    is_former_clerk: user.role < Role.clerk.rank() and db.former_clerks.has(user.id),
  }
}

// The page calls this twice: the first call mails a code, and the second brings it. Without that, a
// stranger could take someone's address, and be given their seat by a clerk who goes by it. The
// function that's passed last runs in the transaction that adds the user. It can refuse them or
// save rows.
export mutation join(
  edit session: Session,
  name: UserName,
  email: Text,
  password: Password,
  code: Text?,
) by anyone {
  safe to repeat

  if not anyone_may_join { fail calls.forbidden("You need an invitation to join.") }
  account_mail.check_can_send()
  backend.sign_up_with_code(edit session, email, password, code, database, (draft, user) => {
    names.set_for_new_account(edit draft.state, user.id, name)
  })
}

export mutation sign_in(edit session: Session, email: Text, password: Password) by anyone {
  safe to repeat

  backend.sign_in(edit session, email, password, database)
}

export mutation change_password(
  edit session: Session,
  user: User,
  old_password: Password,
  new_password: Password,
) {
  backend.change_password(edit session, user, old_password, new_password, database, (_, _) => {})
}
