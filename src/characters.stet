// The characters that the group is studying, which the editor chooses.
import calls { Edit }
import server/backend { Tx, User }
import ../share/edition { Edition }
import ../share/look { is_same_word }
import ../share/reading { Ballot, Proposal }
import ../share/visible { says_something }
import ../share/word { Sources, Word }
import ./access
import ./lookalikes
import ./lookalikes { Lookalikes }
import ./state { Character, State }

pub data InRound { id: Text, title: Text, is_sealed: Bool }

// All that a character's screen shows.
pub data Dossier {
  id: Text,
  word: Word,
  sources: Sources,
  round: InRound?,
  ballots: List<Ballot>?,  // This is none while they're hidden from the viewer.
  lookalikes: List<Lookalikes>,
  own: Proposal?,
  editions: List<Edition>,  // The newest comes first.
  may_vote: Bool,
  may_publish: Bool,
  may_keep: Bool,
  may_remove: Bool,
}

export query one(user: User, db: State, id: Text) -> Dossier {
  // No reading is dropped or altered on its way to the screen.
  claim if succeeds {
    result.ballots == access.ballots(db, user, id)
      and result.editions == access.editions(db, user, id)
  }

  Character { word, sources } = access.character(db, user, id)
  ballots = access.ballots(db, user, id)
  may_keep = access.may(user.role, :keep_characters)
  Dossier {
    id,
    word,
    sources,
    round: access.round_of(db, user, id).map(((round_id, round)) => InRound {
      id: round_id,
      title: round.title,
      is_sealed: not round.is_closed,
    }),
    ballots,
    lookalikes: lookalikes.find(ballots else []),
    own: access.own_proposal(db, user, id),
    editions: access.editions(db, user, id),
    may_vote: access.may(user.role, :vote),
    may_publish: access.may(user.role, :publish),
    may_keep,
    may_remove: may_keep and not db.is_in_use(id),
  }
}

// Returns the new character's id.
export mutation add(edit db: State, edit tx: Tx, word: Word, sources: Sources) -> Text {
  access.permit(tx.role, :keep_characters)
  if not says_something(word.meaning) { fail calls.invalid("Give its meaning.") }

  // Two rows that look the same would divide the scholars' readings between them.
  if db.characters.all().values().any(other => is_same_word(other.word, word)) {
    fail calls.invalid("That character is already listed with this meaning and period.")
  }

  id = tx.new_id()
  db.characters.insert(id, Character { word, sources })
  id
}

export mutation set_sources(
  user: User,
  edit db: State,
  edit tx: Tx,
  id: Text,
  change: Edit<Sources>,
) -> Sources {
  access.permit(tx.role, :keep_characters)
  character = access.character(db, user, id)
  sources = change.over(character.sources)
  db.characters.put(id, Character { ..character, sources })
  sources
}

// An id is enough to say what the editor saw, since a character's word never changes.
export mutation remove(edit db: State, edit tx: Tx, id: Text) {
  access.permit(tx.role, :keep_characters)
  if db.is_in_use(id) {
    fail calls.invalid("Scholars have worked on this character, so it can't be removed.")
  }

  db.characters.remove(id)
  db.leave_round(id)
}
