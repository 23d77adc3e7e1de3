// Signing in, and a user's own account. Nobody joins by themselves: people.stet invites them.
import server/backend { Password, Session, User }
import /share/words { Name }
import ./access { Action }
import ./state { database, State }

pub fn name_of(db: State, user_id: Str) -> Name {
  db.names.get(user_id) else "Someone who has left"
}

// Whatever someone writes is saved with their id as `by`, and the name that they had as `by_name`.
// Older rows have only the id, and get today's name.
pub fn name_at_the_time(db: State, by: Str, by_name: Text?) -> Text { by_name else name_of(db, by) }

pub data Me { name: Text, allowed: List<Action> }

export query me(user: User, db: State) -> Me {
  Me { name: name_of(db, user.id), allowed: Action.all.filter(action => access.may(user, action)) }
}

export mutation sign_in(edit session: Session, email: Text, password: Password) by anyone {
  safe to repeat

  backend.sign_in(edit session, email, password, database)
}

export mutation change_password(
  edit session: Session,
  user: User,
  old_password: Password,
  new_password: Password,
) {
  backend.change_password(edit session, user, old_password, new_password, database, (_, _) => {})
}
