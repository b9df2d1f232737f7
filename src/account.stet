// Joining, signing in, and a user's own account.
import calls { Edit }
import server/backend { Password, Session, User }
import server/private_rows { Private }
import ../share/joining { anyone_may_join }
import ./access
import ./account_mail
import ./rows
import ./state { database, State }

pub type UserName = rows.UserName
pub data Profile { name: UserName, contact: rows.Contact }

pub fn Profile.new(saved: rows.Profile) -> Profile {
  Profile { name: saved.name, contact: saved.contact }
}

export query my_profile(user: User, db: State) -> Profile { own_profile(db, user) }

fn own_profile(db: State, user: User) -> Profile {
  Profile(access.profile(db, user, user.id) else panic("every account is made with a profile"))
}

export mutation update_profile(user: User, edit db: State, change: Edit<Profile>) -> Profile {
  profile = change.over(own_profile(db, user))
  db.profiles.put(user.id, Private(user.id, rows.Profile {
    name: profile.name,
    contact: profile.contact,
  }))

  profile
}

export query is_planner(user: User) -> Bool { access.is_planner(user) }
export query is_admin(user: User) -> Bool { access.is_admin(user) }

// The page calls this twice: the first call mails a code, and the second brings it. Without that, a
// stranger could take someone's address, and be given their records by staff who go by it. The
// profile is saved in the same change that adds the user.
export mutation join(
  edit session: Session,
  name: UserName,
  email: Text,
  password: Password,
  code: Text?,
) by anyone {
  safe to repeat

  if not anyone_may_join { fail calls.forbidden("You need an invitation to join.") }
  account_mail.check_can_send()
  backend.sign_up_with_code(edit session, email, password, code, database, (draft, user) => {
    draft.state.profiles.insert(user.id, Private(user.id, rows.Profile { name }))
  })
}

export mutation sign_in(edit session: Session, email: Text, password: Password) by anyone {
  safe to repeat

  backend.sign_in(edit session, email, password, database)
}

export mutation change_password(
  edit session: Session,
  user: User,
  old_password: Password,
  new_password: Password,
) {
  backend.change_password(edit session, user, old_password, new_password, database, (_, _) => {})
}
