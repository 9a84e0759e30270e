// Signing in, and a user's own account. Nobody joins by themselves: an admin invites them.
import calls { Edit }
import server/backend { Password, Session, Tx, User }
import ../share/look { look_of }
import ../share/roles
import ../share/roles { Role }
import ../share/visible { is_invisible, says_something }
import ./state { database, State }

pub type UserName = state.UserName

pub data Me { id: Text, name: UserName, role: Role }

pub fn name_of(db: State, user_id: Str) -> UserName {
  db.names.get(user_id) else panic("an account is made with a name")
}

// Readings and editions are credited by name, so two people can't share one.
pub fn set_name(edit db: State, user_id: Str, name: UserName) {
  if not says_something(name) { fail calls.invalid("Enter a name.") }
  if is_taken(db, user_id, name) {
    fail calls.invalid("Someone else in the group has that name.")
  }

  if not name.chars.list().all(suits_a_name) {
    fail calls.invalid("That name has an invisible character. Clear it, and type it again.")
  }

  db.names.put(user_id, name)
}

// Whether anyone but this user has the name.
pub fn is_taken(db: State, user_id: Str, name: Str) -> Bool {
  wanted = look_of(name)
  db.names.all().to_list().any(((id, other)) => id != user_id and look_of(other) == wanted)
}

// Real names have plain spaces, joiners and variation selectors. Other invisible characters can
// reverse the text around them, or leave a gap that's too thin to see.
fn suits_a_name(char: Char) -> Bool {
  not is_invisible(char)
    or char is ' ' | '\u{a0}' | '\u{3000}' | '\u{200c}' | '\u{200d}'
    or char is '\u{fe00}'..='\u{fe0f}' | '\u{e0100}'..='\u{e01ef}'
}

export query me(user: User, db: State) -> Me {
  Me { id: user.id, name: name_of(db, user.id), role: roles.with_rank(user.role) }
}

export mutation rename(edit db: State, edit tx: Tx, change: Edit<UserName>) -> UserName {
  name = change.over(name_of(db, tx.user_id))
  set_name(edit db, tx.user_id, name)
  name
}

export mutation sign_in(edit session: Session, email: Text, password: Password) by anyone {
  safe to repeat

  backend.sign_in(edit session, email, password, database)
}

export mutation change_password(
  edit session: Session,
  user: User,
  old_password: Password,
  new_password: Password,
) {
  backend.change_password(edit session, user, old_password, new_password, database, (_, _) => {})
}
