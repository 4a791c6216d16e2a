// Joining, signing in, and a user's own account.
import calls { Edit }
import error
import server/backend { Password, Session, Tx, User }
import ../share/joining { anyone_may_join }
import ./access
import ./account_mail
import ./spelling
import ./state { database, State }

pub type UserName = state.UserName

pub fn name_of(db: State, user_id: Str) -> Text { db.names.get(user_id) else "" }

// A name that's already saved can stay, even if it would now be refused. `field` is the export's
// parameter that the name came in.
pub fn set_name(edit db: State, user_id: Str, name: UserName, field: Str = "name") {
  if db.names.get(user_id) == name { return }
  check_legible(name, field)
  if db.is_name_taken(name, user_id) {
    fail refusal("Another member has that name. Choose a different one.", field)
  }

  db.names.put(user_id, name)
}

fn check_legible(name: Str, field: Str) {
  if spelling.has_direction_mark(name) {
    fail refusal(
      "That name has a hidden mark that changes the direction of text. Type it without the mark.",
      field,
    )
  }

  if spelling.of(name) == "" { fail refusal("Enter a name that can be seen.", field) }
}

// A sign-up's change can't fail with `calls.invalid`, but the page shows this in the same way.
fn refusal(why: Literal, field: Str) -> error.Error {
  error.with_field(error.with_sentence(error.bad_request(), why), field)
}

export query my_name(user: User, db: State) -> Text { name_of(db, user.id) }

// The first admin begins as "Admin", which is no name to sign a plate with.
export mutation rename(edit db: State, edit tx: Tx, change: Edit<UserName>) -> UserName {
  name = change.over(db.names.get(tx.user_id) else panic("joining saves a name"))
  set_name(edit db, tx.user_id, name, field: "change")
  name
}

export query is_staff(user: User) -> Bool { access.is_staff(user) }
export query is_admin(user: User) -> Bool { access.is_admin(user) }

// The page calls this twice: the first call mails a code, and the second brings it. Without that, a
// stranger could take someone's address, and be given their records by staff who go by it. The
// function that's passed last runs in the transaction that adds the user. It can refuse them or
// save rows.
export mutation join(
  edit session: Session,
  name: UserName,
  email: Text,
  password: Password,
  code: Text?,
) by anyone {
  safe to repeat

  if not anyone_may_join { fail calls.forbidden("You need an invitation to join.") }
  check_legible(name, "name")
  account_mail.check_can_send()
  backend.sign_up_with_code(edit session, email, password, code, database, (draft, user) => {
    // This waits for the code, or a visitor could find out who is in the club.
    set_name(edit draft.state, user.id, name)
  })
}

export mutation sign_in(edit session: Session, email: Text, password: Password) by anyone {
  safe to repeat

  backend.sign_in(edit session, email, password, database)
}

export mutation change_password(
  edit session: Session,
  user: User,
  old_password: Password,
  new_password: Password,
) {
  backend.change_password(edit session, user, old_password, new_password, database, (_, _) => {})
}
