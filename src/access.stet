// Who may see and do what. Queries and mutations get their rows from these functions, and don't
// test the user themselves.
import calls
import server/backend { User }
import ../share/roles
import ../share/roles { Role }
import ./state { Character, State }

pub type Action = keep_characters

// The first row that matches wins.
table refusal(action: Action, role: Role) -> Str? {
  :keep_characters | :editor or :admin => none
  :keep_characters | _                 => "Only an editor can add, change or remove a character."
}

// Queries send the page this answer, so that it offers only what `permit` would allow.
pub fn may(rank: Int, action: Action) -> Bool { refusal(action, roles.with_rank(rank)) is none }

pub fn permit(rank: Int, action: Action) {
  if refusal(action, roles.with_rank(rank)) is some(reason) { fail calls.forbidden(reason) }
}

// Everyone in the group sees which characters it's studying. They're by id, oldest first.
pub fn characters(db: State, _user: User) -> List<(Text, Character)> {
  db.characters.all().to_list()
}

pub fn character(db: State, _user: User, id: Str) -> Character {
  db.characters.get(id) else fail calls.not_found("That character isn't on the group's list.")
}
