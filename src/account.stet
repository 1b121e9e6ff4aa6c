// Signing in, and a user's own account. People only get one by being invited, in people.stet.
import calls
import server/backend { Now, Password, Session, User }
import ../share/calendar { Day }
import ../share/dates { time_to_ask_the_day }
import ./access { Duty }
import ./state { database, State }
import ./today { today }

pub type UserName = state.UserName

pub fn name_of(db: State, user_id: Str) -> Text { db.names.get(user_id) else "" }

// The page offers the screens for these duties.
pub data Me { name: Text, duties: List<Duty>, today: Day, has_plot: Bool, requests_to_decide: Int }

export query me(user: User, db: State, now: Now) -> Me {
  Me {
    name: name_of(db, user.id),
    duties: Duty.all.filter(duty => access.may(user, duty)),
    today: today(now),
    has_plot: not db.tenancies_held_by(user.id).is_empty(),
    requests_to_decide: access.ids_to_decide(db, user)
      .count(id => access.excuse(db, user, id).1.answer is :waiting),
  }
}

// Returns none just after midnight, when the form that's asking may have been opened yesterday.
export query settled_day(_user: User, now: Now) -> Day? {
  if today(now - time_to_ask_the_day) == today(now) { today(now) } else { none }
}

// The page never calls this, since the secretary knows who rents a plot, and invites each of them.
// It's only here to tell a direct caller so.
export mutation join(
  edit _session: Session,
  name: UserName,
  email: Text,
  password: Password,
  code: Text?,
) by anyone {
  safe to repeat

  _ = (name, email, password, code)  // A caller sends these by name, so they keep their names.
  fail calls.forbidden("You need an invitation to join.")
}

export mutation sign_in(edit session: Session, email: Text, password: Password) by anyone {
  safe to repeat

  backend.sign_in(edit session, email, password, database)
}

export mutation change_password(
  edit session: Session,
  user: User,
  old_password: Password,
  new_password: Password,
) {
  backend.change_password(edit session, user, old_password, new_password, database, (_, _) => {})
}
