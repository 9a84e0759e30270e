// Rounds, in which the group works through many characters for one meeting.
import calls
import server/backend { Tx, User }
import ../share/look { WordLook, look_of_word }
import ../share/visible { says_something }
import ../share/word { Glyph, Meaning, Period, Word }
import ./access
import ./paste
import ./paste { BadLine, Line }
import ./state { Character, Place, Round, State, Title }

const max_lines = 200

// What a pasted line stands for.
type Joiner = listed(id: Text) | unlisted(Word)

// Returns the new round's id.
export mutation open(
  edit db: State,
  edit tx: Tx,
  title: Title,
  period: Period,
  pasted: Text,
) -> Text {
  claim succeeds or identical(db, old db)

  // A word that's already listed joins as it is.
  claim every other: Text {
    (old db).characters.row(other) is none
      or db.characters.row(other) == (old db).characters.row(other)
  }

  access.permit(tx.role, :keep_rounds)
  if not says_something(title) { fail calls.invalid("Enter a title.", field: "title") }
  joiners = read_joiners(db, period, paste.lines(pasted))
  round_id = tx.new_id()
  db.rounds.insert(round_id, Round { title, period, is_closed: false })
  for position, joiner in joiners {
    id = match joiner {
      :listed(listed_id) => listed_id
      :unlisted(word) => {
        new_id = tx.new_id()
        db.characters.insert(new_id, Character { word, sources: "" })
        new_id
      }
    }

    db.places.insert(id, Place { round_id, position })
  }

  round_id
}

// Unseals its characters, for good.
export mutation close(user: User, edit db: State, edit tx: Tx, id: Text) {
  access.permit(tx.role, :keep_rounds)
  db.rounds.put(id, Round { ..access.round(db, user, id), is_closed: true })
}

// The character stays on the group's list. Returns whether that emptied the round, which then goes.
export mutation take_out(
  user: User,
  edit db: State,
  edit tx: Tx,
  id: Text,
  character_id: Text,
) -> Bool {
  // Every fair request is accepted, and no other.
  claim succeeds
    == (access.may((old tx).role, :keep_rounds)
      and (old db).places.row(character_id)?.round_id == id
      and not ((old db).is_sealed(character_id) and (old db).is_in_use(character_id)))
  claim if fails { identical(db, old db) } else { db.places.row(character_id) is none }

  // No sources, readings or editions change, and no other character's place does.
  claim identical(db, State { ..old db, places: db.places, rounds: db.rounds })
  claim db.places.differs_only_at((old db).places, character_id)

  // The round goes just if it's emptied, and no other round changes.
  claim db.rounds.differs_only_at((old db).rounds, id)
  claim if succeeds {
    db.rounds.row(id) == if db.round_size(id) == 0 { none } else { (old db).rounds.row(id) }
      and result == (db.rounds.row(id) is none)
  }

  // No scholar's sealed reading comes to light this way.
  claim every key: (Text, Text) {
    if db.proposals.row(key) is not none and (old db).is_sealed(key.0) { db.is_sealed(key.0) }
  }

  access.permit(tx.role, :keep_rounds)
  if not access.is_in_round(db, tx.role, id, character_id) {
    fail calls.not_found("That character has already left this round.")
  }

  // Outside the round, its readings would be shown to every scholar and editor.
  if db.is_sealed(character_id) and db.is_in_use(character_id) {
    word = access.character(db, user, character_id).word
    fail calls.invalid(
      "{word.named()} has a sealed reading, so it can't be taken out until the round is closed."
    )
  }

  db.leave_round(character_id)
  not db.rounds.has(id)
}

fn read_joiners(db: State, period: Period, lines: [Line]) -> List<Joiner> {
  if not (1 <= lines.size <= max_lines) {
    fail calls.invalid("Paste 1 to {max_lines} lines. This has {lines.size}.", field: "pasted")
  }

  listed = listed_ids(db, period)
  paste.read_all(lines, line => {
    word = read_word(line, period)
    ids = listed.get(look_of_word(word.glyph, word.meaning)) else []
    for id in ids {
      if why_taken(db, id) is some(why) { fail BadLine { why: "{word.named()} {why}." } }
    }

    if ids.first() is some(id) { Joiner.listed(id) } else { Joiner.unlisted(word) }
  })
}

// Data from before words were compared by their look may list one twice.
fn listed_ids(db: State, period: Period) -> Map<WordLook, List<Text>> {
  var ids = Map<WordLook, List<Text>>()
  for row in db.characters.all() {
    word = row.value().word
    if word.period != period { continue }
    ids.get_or_insert(look_of_word(word.glyph, word.meaning), []).push(row.key())
  }

  ids
}

fn read_word(line: Line, period: Period) -> Word {
  [first, second] = line.cells else fail BadLine {
    why: "It needs 2 cells, a character and its meaning, but has {line.cells.size}.",
  }

  glyph = Glyph.of(first) else fail BadLine { why: "Its first cell isn't one Chinese character." }
  if not says_something(second) { fail BadLine { why: "It has no meaning." } }
  meaning = Meaning.of(second) else fail BadLine { why: "Its meaning is over 60 characters." }
  Word { glyph, meaning, period }
}

// Returns none if this character is free to join a round.
fn why_taken(db: State, id: Str) -> Text? {
  if db.places.has(id) { return "is in another round" }
  if db.editions.count_under(id) > 0 { return "already has an edition" }
  if db.proposals.count_under(id) > 0 { return "already has a reading" }
  none
}
