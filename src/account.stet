// Signing in, and a user's own account. Nobody joins by themselves: see people.stet.
import time { Date }
import server/backend { Now, Password, Session, User }
import /share/days
import ./access
import ./state { database, State }

// `today` is the company's date, which a traveler's device may not agree with.
pub data Me { name: Text, is_secretary: Bool, today: Date }

export query me(user: User, db: State, now: Now) -> Me {
  Me {
    name: db.name_of(user.id),
    is_secretary: access.is_secretary(user),
    today: days.today_at(now),
  }
}

export mutation sign_in(edit session: Session, email: Text, password: Password) by anyone {
  safe to repeat

  backend.sign_in(edit session, email, password, database)
}

export mutation change_password(
  edit session: Session,
  user: User,
  old_password: Password,
  new_password: Password,
) {
  backend.change_password(edit session, user, old_password, new_password, database, (_, _) => {})
}
