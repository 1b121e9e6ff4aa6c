// Joining, signing in, and a user's own account.
import calls
import server/backend { Now, Password, Session, User }
import ../share/calendar { Day }
import ../share/dates { time_to_ask_the_day }
import ../share/joining { anyone_may_join }
import ./access { Duty }
import ./account_mail
import ./state { database, State }
import ./today { today }

pub type UserName = state.UserName

pub fn name_of(db: State, user_id: Str) -> Text { db.names.get(user_id) else "" }

// The page offers the screens for these duties.
pub data Me { name: Text, duties: List<Duty>, today: Day, has_plot: Bool, requests_to_decide: Int }

export query me(user: User, db: State, now: Now) -> Me {
  Me {
    name: name_of(db, user.id),
    duties: Duty.all.filter(duty => access.may(user, duty)),
    today: today(now),
    has_plot: not db.tenancies_held_by(user.id).is_empty(),
    requests_to_decide: access.ids_to_decide(db, user)
      .count(id => access.excuse(db, user, id).1.answer is :waiting),
  }
}

// Returns none just after midnight, when the form that's asking may have been opened yesterday.
export query settled_day(_user: User, now: Now) -> Day? {
  if today(now - time_to_ask_the_day) == today(now) { today(now) } else { none }
}

// The page calls this twice: the first call mails a code, and the second brings it. Without that, a
// stranger could take someone's address, and be given their records by staff who go by it. The
// function that's passed last runs in the transaction that adds the user. It can refuse them or
// save rows.
export mutation join(
  edit session: Session,
  name: UserName,
  email: Text,
  password: Password,
  code: Text?,
) by anyone {
  safe to repeat

  if not anyone_may_join { fail calls.forbidden("You need an invitation to join.") }
  account_mail.check_can_send()
  backend.sign_up_with_code(edit session, email, password, code, database, (draft, user) => {
    draft.state.names.insert(user.id, name)
  })
}

export mutation sign_in(edit session: Session, email: Text, password: Password) by anyone {
  safe to repeat

  backend.sign_in(edit session, email, password, database)
}

export mutation change_password(
  edit session: Session,
  user: User,
  old_password: Password,
  new_password: Password,
) {
  backend.change_password(edit session, user, old_password, new_password, database, (_, _) => {})
}
