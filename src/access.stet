// Who may see and do what. Queries and mutations get their rows from these functions, and don't
// test the user themselves.
import server/backend { User }
import ./state { Character, State }

// Everyone in the group sees which characters it's studying. They're by id, oldest first.
pub fn characters(db: State, _user: User) -> List<(Text, Character)> {
  db.characters.all().to_list()
}
