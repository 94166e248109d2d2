// Signing in, and a user's own account.
import calls { Edit }
import server/backend { Password, Session, User }
import ./roles
import ./state { database, State }

pub type UserName = state.UserName

pub fn name_of(db: State, user_id: Str) -> Text { db.names.get(user_id) else "" }

fn saved_name(db: State, user: User) -> UserName {
  db.names.get(user.id) else panic("every account is given a name")
}

pub data Me { name: UserName, is_director: Bool, is_performer: Bool }

export query me(user: User, db: State) -> Me {
  Me {
    name: saved_name(db, user),
    is_director: roles.with_rank(user.role) is :director,
    is_performer: not db.part_ids(user).is_empty(),
  }
}

export mutation rename(user: User, edit db: State, name: Edit<UserName>) -> UserName {
  new_name = name.over(saved_name(db, user))
  db.names.put(user.id, new_name)
  new_name
}

// Nobody can join by themselves, since a director invites everyone with `people.invite`. The page
// never calls this. It's only here to tell any other caller why they can't.
// allow(unread): these are the arguments that such a caller sends.
export mutation join(
  edit _: Session,
  name: UserName,
  email: Text,
  password: Password,
  code: Text?,
) by anyone {
  safe to repeat

  fail calls.forbidden("You need an invitation to join.")
}

export mutation sign_in(edit session: Session, email: Text, password: Password) by anyone {
  safe to repeat

  backend.sign_in(edit session, email, password, database)
}

export mutation change_password(
  edit session: Session,
  user: User,
  old_password: Password,
  new_password: Password,
) {
  backend.change_password(edit session, user, old_password, new_password, database, (_, _) => {})
}
