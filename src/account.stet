// Signing in, a user's own account, and people's names and addresses.
import calls
import server/backend { Password, Session, User }
import ./access
import ./roles { Role }
import ./state { database, State }

pub type UserName = state.UserName

pub fn name_of(db: State, user_id: Str) -> Text { db.names.get(user_id) else "" }

export query my_name(user: User, db: State) -> Text { name_of(db, user.id) }

// Instructors tell trainees of the same name apart by these two. Trainees call them too, since they
// have the same screens. With no id, it's the user's own.
export query email_of(user: User, id: Text?) -> Text? {
  claim if succeeds and user.role < Role.instructor.rank() { result is none }

  access.email(user, try database.members().get(id else user.id))
}

// By user id.
export query emails(user: User) -> Map<Text, Text> {
  claim if succeeds and user.role < Role.instructor.rank() { result.is_empty() }

  var found = Map<Text, Text>()
  for member in database.members().list().items {
    found[member.id] = access.email(user, member) else continue
  }

  found
}

export query is_instructor(user: User) -> Bool { access.is_instructor(user) }
export query is_admin(user: User) -> Bool { user.role >= Role.admin.rank() }

// An earlier release's page let people make their own accounts, so it may still ask for one.
export mutation join(
  edit _session: Session,
  name: UserName,
  email: Text,
  password: Password,
  code: Text?,
) by anyone {
  safe to repeat

  claim fails

  _ = (name, email, password, code)  // They're declared so that such a request can be read.
  fail calls.forbidden("You need an invitation to join.")
}

export mutation sign_in(edit session: Session, email: Text, password: Password) by anyone {
  safe to repeat

  backend.sign_in(edit session, email, password, database)
}

export mutation change_password(
  edit session: Session,
  user: User,
  old_password: Password,
  new_password: Password,
) {
  backend.change_password(edit session, user, old_password, new_password, database, (_, _) => {})
}
