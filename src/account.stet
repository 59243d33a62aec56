// Signing in, and a user's own account.
import calls { Edit }
import error
import server/backend { Password, Session, User }
import ./blank_text { is_visible }
import ./namesakes { name_key }
import ./roles { Role }
import ./state { database, State }

pub type UserName = state.UserName

pub fn name_of(db: State, user_id: Str) -> Text { db.names.get(user_id) else "" }

// Whether any account has this name, even one that's invited or disabled.
pub fn is_taken(db: State, name: Str) -> Bool {
  db.names.count_by(it => it.name_key, name_key(name)) > 0
}

// Refuses a new name that's blank, or that's taken unless it only respells the person's own.
pub fn set_name(edit db: State, user_id: Str, name: UserName) {
  if db.names.get(user_id) != name and not is_visible(name) {
    fail error.with_field(error.bad_request("Enter a name that can be seen."), "name")
  }

  is_own = db.names.get(user_id) is some(current) and name_key(current) == name_key(name)
  if is_taken(db, name) and not is_own {
    fail error.with_field(error.bad_request("That name is taken."), "name")
  }

  db.names.put(user_id, name)
}

pub data Me { id: Text, name: UserName, is_moderator: Bool, is_admin: Bool }

export query me(user: User, db: State) -> Me {
  Me {
    id: user.id,
    name: own_name(db, user),
    is_moderator: user.role >= Role.moderator.rank(),
    is_admin: user.role >= Role.admin.rank(),
  }
}

export mutation rename(user: User, edit db: State, change: Edit<UserName>) -> UserName {
  name = change.over(own_name(db, user))
  set_name(edit db, user.id, name)
  name
}

fn own_name(db: State, user: User) -> UserName {
  db.names.get(user.id) else panic("every account is saved with a name")
}

// The page never calls this, since accounts come from `people.invite`. It tells a stranger so.
export mutation join(
  edit _session: Session,
  name: UserName,
  email: Text,
  password: Password,
  code: Text?,
) by anyone {
  safe to repeat

  _ = (name, email, password, code)  // A call names these, so without them it would get a 400.
  fail calls.forbidden("You need an invitation to join.")
}

export mutation sign_in(edit session: Session, email: Text, password: Password) by anyone {
  safe to repeat

  backend.sign_in(edit session, email, password, database)
}

export mutation change_password(
  edit session: Session,
  user: User,
  old_password: Password,
  new_password: Password,
) {
  backend.change_password(edit session, user, old_password, new_password, database, (_, _) => {})
}
