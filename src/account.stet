// Signing in, and a user's own account. Nobody joins by themselves: an admin invites them.
import calls { Edit }
import unicode
import server/backend { Password, Session, Tx, User }
import ../share/roles
import ../share/roles { Role }
import ../share/visible { is_invisible, says_something }
import ./state { database, State }

pub type UserName = state.UserName

pub data Me { id: Text, name: UserName, role: Role }

pub fn name_of(db: State, user_id: Str) -> UserName {
  db.names.get(user_id) else panic("an account is made with a name")
}

// Readings and editions are credited by name, so two people can't share one.
pub fn set_name(edit db: State, user_id: Str, name: UserName) {
  if not says_something(name) { fail calls.invalid("Enter a name.") }
  if is_taken(db, user_id, name) {
    fail calls.invalid("Someone else in the group has that name.")
  }

  db.names.put(user_id, name)
}

// Whether anyone but this user has the name.
pub fn is_taken(db: State, user_id: Str, name: Str) -> Bool {
  wanted = name_key(name)
  db.names.all().to_list().any(((id, other)) => id != user_id and name_key(other) == wanted)
}

// A reader can't see an invisible character, or tell one kind of space from another.
fn name_key(name: Str) -> Text {
  var shown = ""
  for char in name.chars {
    if not is_invisible(char) {
      shown.push_char(char)
    } else if leaves_a_gap(char) {
      shown.push(' ')
    }
  }

  unicode.name_key(shown.words().list().join(" "))
}

// Unicode's spaces, the blank of Braille, and Hangul's fillers.
fn leaves_a_gap(char: Char) -> Bool {
  unicode.trim("{char}").is_empty() or char is '\u{2800}' | '\u{3164}' | '\u{ffa0}'
}

expect name_key("Li Nan") != name_key("Lin An")

export query me(user: User, db: State) -> Me {
  Me { id: user.id, name: name_of(db, user.id), role: roles.with_rank(user.role) }
}

export mutation rename(edit db: State, edit tx: Tx, change: Edit<UserName>) -> UserName {
  name = change.over(name_of(db, tx.user_id))
  set_name(edit db, tx.user_id, name)
  name
}

export mutation sign_in(edit session: Session, email: Text, password: Password) by anyone {
  safe to repeat

  backend.sign_in(edit session, email, password, database)
}

export mutation change_password(
  edit session: Session,
  user: User,
  old_password: Password,
  new_password: Password,
) {
  backend.change_password(edit session, user, old_password, new_password, database, (_, _) => {})
}
