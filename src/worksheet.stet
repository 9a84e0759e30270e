// A scholar's own readings of a whole round.
import calls { CallError, Edit }
import server/backend { Tx, User }
import server/private_rows { Private }
import ../share/cells { Cells }
import ../share/look { look_of_word }
import ../share/reading { Proposal }
import ../share/word { Word }
import ./access
import ./paste
import ./paste { BadLine }
import ./readings
import ./state { SavedProposal, State }

pub data SavedRow { key id: Text, word: Word, own: Proposal? }
pub data Sheet { title: Text, is_sealed: Bool, rows: List<SavedRow> }

// Returns none if there's no such round. A refusal would take away an open worksheet, with all
// that's typed in it, when the round's last character left.
export query sheet(user: User, db: State, id: Text) -> Sheet? {
  access.permit(user.role, :vote)
  round = try access.round_if_any(db, user, id)
  rows = access.round_words(db, user, id).map(((character_id, word)) => SavedRow {
    id: character_id,
    word,
    own: access.own_proposal(db, user, character_id),
  })

  Sheet { title: round.title, is_sealed: not round.is_closed, rows }
}

// `was` is the saved reading as the scholar last saw it.
pub data TypedRow { was: Proposal?, cells: Cells }

// `rows` is by character id. A refusal has a problem for each bad row, whose field is that id. It
// ends the transaction, so the good rows aren't saved either.
export mutation save(user: User, edit db: State, edit tx: Tx, id: Text, rows: Map<Text, TypedRow>) {
  // If it succeeds, every row that isn't empty is saved just as it was typed.
  claim fails or every row_id, typed in rows {
    typed.cells.is_empty() or is_saved(db, row_id, tx.user_id, typed.cells)
  }

  // No other reading changes, so an empty row never withdraws one.
  claim every key: (Text, Text) {
    (key.1 == tx.user_id and rows.get(key.0) is some(typed) and not typed.cells.is_empty())
      or db.proposals.row(key) == (old db).proposals.row(key)
  }

  access.permit(tx.role, :vote)
  var problems = List<CallError>()
  for character_id, row in rows {
    if row.cells.is_empty() { continue }
    save_row(user, edit db, edit tx, id, character_id, row) catch CallError(refusal) {
      problems.push(calls.invalid(refusal.message, field: character_id))
    }
  }

  if not problems.is_empty() { fail calls.invalid_fields(problems) }
}

spec fn is_saved(db: State, id: Str, scholar_id: Str, cells: Cells) -> Bool {
  any saved: SavedProposal {
    db.proposals.row((id, scholar_id)) == Private(scholar_id, saved)
      and saved.reading.initial == cells.initial
      and saved.reading.final == cells.final
      and saved.reading.tone == cells.tone
      and saved.evidence == cells.evidence
  }
}

// This goes through the mutation for one character, so it can't save what that would refuse.
fn save_row(user: User, edit db: State, edit tx: Tx, round_id: Str, id: Text, row: TypedRow) {
  if not access.is_in_round(db, tx.role, round_id, id) {
    fail calls.invalid(
      "This character is no longer in the round. Clear its row to save the others."
    )
  }

  if access.own_proposal(db, user, id) != row.was {
    fail calls.invalid("This was changed elsewhere meanwhile.")
  }

  _ = readings.save(user, edit db, edit tx, id, Edit.of(row.was, some(row.cells.proposal())))
}

// What a pasted line puts in a row. `evidence` is none if the line has no cell for it.
pub data Filling { id: Text, initial: Text, final: Text, tone: Text, evidence: Text? }

// This saves nothing. It reads the lines as opening a round does, and finds their rows in the round
// as it is now.
export query read_paste(user: User, db: State, id: Text, pasted: Text) -> List<Filling> {
  access.permit(user.role, :vote)
  ids = Map.of(access.round_words(db, user, id), ((character_id, word)) => {
    (look_of_word(word.glyph, word.meaning), character_id)
  })

  paste.read_all(paste.lines(pasted), line => {
    cells = line.cells
    if cells.size is not 5 | 6 {
      fail BadLine { why: "It needs 5 or 6 cells, but has {cells.size}." }
    }

    Filling {
      id: ids.get(look_of_word(cells[0], cells[1]))
        else fail BadLine { why: "Its word has no row in this round." },
      initial: cells[2],
      final: cells[3],
      tone: cells[4],
      evidence: cells.get(5),
    }
  })
}
