// The characters that the group is studying.
import server/backend { User }
import ../share/word { Word }
import ./access
import ./state { State }

pub data Listed { key id: Text, word: Word }

export query list(user: User, db: State) -> List<Listed> {
  access.characters(db, user).map(((id, character)) => Listed { id, word: character.word })
}
