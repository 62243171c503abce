// Signing in, and a person's own account.
import server/backend { Password, Session, User }
import ../share/inputs { SavedName }
import ../share/roles { Role }
import ./access
import ./records { Signature }
import ./state { database, State }

// Everyone is named when they're invited, apart from a manager whom the server's settings added.
pub fn name_of(db: State, user_id: Str) -> SavedName { db.names.get(user_id) else "Farm manager" }

pub fn signature(db: State, user: User, now: Moment) -> Signature {
  Signature { user_id: user.id, name: name_of(db, user.id), at: now }
}

pub data Me { name: Text, role: Role, may_set_up_farm: Bool }

export query me(user: User, db: State) -> Me {
  Me {
    name: name_of(db, user.id),
    role: roles.with_rank(user.role),
    may_set_up_farm: access.may(user, :set_up_farm),
  }
}

export mutation sign_in(edit session: Session, email: Text, password: Password) by anyone {
  safe to repeat

  backend.sign_in(edit session, email, password, database)
}

export mutation change_password(
  edit session: Session,
  user: User,
  old_password: Password,
  new_password: Password,
) {
  backend.change_password(edit session, user, old_password, new_password, database, (_, _) => {})
}
