// Signing in, and a user's own account. Nobody joins by themselves, since every account can read
// text that the public can't. An editor invites them (people.stet).
import server/backend { Password, Session, User }
import ./roles { Role }
import ./state { database, State }

pub type UserName = state.UserName

// A withdrawn invitation takes its name with it, and may leave turns behind.
pub fn name_of(db: State, user_id: Str) -> Text { db.names.get(user_id) else "A former reporter" }

pub data Profile { name: Text, is_editor: Bool, is_admin: Bool }

export query profile(user: User, db: State) -> Profile {
  Profile {
    name: name_of(db, user.id),
    is_editor: state.is_editor(user),
    is_admin: user.role >= Role.admin.rank(),
  }
}

export mutation sign_in(edit session: Session, email: Text, password: Password) by anyone {
  safe to repeat

  backend.sign_in(edit session, email, password, database)
}

export mutation change_password(
  edit session: Session,
  user: User,
  old_password: Password,
  new_password: Password,
) {
  backend.change_password(edit session, user, old_password, new_password, database, (_, _) => {})
}
