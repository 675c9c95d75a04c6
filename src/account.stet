// Signing in, and a user's own account.
import calls { Edit }
import server/backend { Password, Session, Tx, User }
import ./access
import ./naming
import ./roles { Role }
import ./state { database, State }

pub type UserName = state.UserName

pub fn name_of(db: State, user_id: Str) -> Text { db.names.get(user_id) else "" }

pub fn names_of(db: State, ids: [Text]) -> Map<Text, Text> {
  Map.of(ids, id => (id, name_of(db, id)))
}

fn own_name(db: State, id: Str) -> UserName {
  db.names.get(id) else panic("every account has a name")
}

export query my_name(user: User, db: State) -> UserName { own_name(db, user.id) }

export mutation rename(edit db: State, edit tx: Tx, change: Edit<UserName>) -> UserName {
  was = own_name(db, tx.user_id)
  name = change.over(was)
  if not naming.are_alike(was, name) and naming.is_taken(db, tx.members, name, tx.user_id) {
    fail calls.invalid(naming.refusal, field: "name")
  }

  db.names.put(tx.user_id, name)
  name
}

export query is_manager(user: User) -> Bool { access.is_manager(user) }
export query is_admin(user: User) -> Bool { user.role >= Role.admin.rank() }

// People only join by invitation, which is in people.stet. This tells a direct caller so. It takes
// the fields that they would send, since an unknown one is refused with another message.
export mutation join(
  edit _session: Session,
  name: UserName,
  email: Text,
  password: Password,
  code: Text?,
) by anyone {
  safe to repeat

  _ = (name, email, password, code)
  fail calls.forbidden("You need an invitation to join.")
}

export mutation sign_in(edit session: Session, email: Text, password: Password) by anyone {
  safe to repeat

  backend.sign_in(edit session, email, password, database)
}

export mutation change_password(
  edit session: Session,
  user: User,
  old_password: Password,
  new_password: Password,
) {
  backend.change_password(edit session, user, old_password, new_password, database, (_, _) => {})
}
