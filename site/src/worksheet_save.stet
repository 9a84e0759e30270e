// What a worksheet's Save sends, and what it does to the rows. The scholar can go on typing all
// the while, so `pressed` has the rows as they were when Save was pressed.
import ../../share/cells { Cells }
import ../../share/reading { Proposal }
import ../../src/worksheet { TypedRow }
import ./worksheet_rows { Row, Rows }

// Both of these are by character id.
pub type Answer = accepted(readings: Map<Text, Proposal>) | refused(problems: Map<Text, Text>)

// A Save that has been answered. `read_back` is none until the saved rows have been fetched again,
// which may never happen on a bad connection.
pub data Save { pressed: Rows, answer: Answer, read_back: Rows? = none }

pub fn rows_to_send(pressed: Rows) -> Map<Text, TypedRow> {
  var unsaved = Map<Text, TypedRow>()
  for id, row in pressed {
    if row.is_unsaved() { unsaved[id] = TypedRow { was: row.was, cells: row.cells } }
  }

  unsaved
}

// The readings that the server has saved, once it has accepted these rows.
pub fn readings_in(sent: Map<Text, TypedRow>) -> Map<Text, Proposal> {
  claim fails or every id, typed in sent {
    result.get(id) is some(reading) and Cells.showing(reading) == typed.cells
  }

  claim fails or every id, _ in result { sent.has(id) }

  var readings = Map<Text, Proposal>()
  for id, typed in sent { readings[id] = typed.cells.proposal() }
  readings
}

// All that a Save does to one row, first when it's answered and then when it's read back. Returns
// none if the row goes.
fn Save.row_after(self, id: Str, row: Row) -> Row? {
  match (@answer, @read_back) {
    (:accepted(readings), none) => {
      // What it sent is now its saved reading, and it loses any mark.
      was = if readings.has(id) { readings.get(id) } else { row.was }
      Row { ..row, was, problem: none, was_overtaken: false }
    }
    (:accepted(_), some(saved)) => {
      // Unless it has been typed in since, it shows what's saved, or goes if it has left the round.
      is_touched = @pressed.get(id)?.cells != row.cells
      if is_touched { row } else { saved.get(id) }
    }
    (:refused(problems), none) => Row { ..row, problem: problems.get(id) }
    (:refused(_), some(saved)) => {
      // A marked row shows any change from elsewhere, so the next Save may replace that.
      now = saved.get(id) else return row
      is_overtaken = row.problem is not none and now.was != row.was
      if is_overtaken { Row { ..row, was: now.was, was_overtaken: true } } else { row }
    }
  }
}

pub fn Save.rows_after(self, rows: Rows) -> Rows {
  // Being accepted changes no cell, and gives a new saved reading to just the rows that were sent.
  claim if @answer is :accepted(readings) and @read_back is none {
    every id, row in rows {
      result.get(id) is some(now)
        and now.cells == row.cells
        and now.was == if readings.has(id) { readings.get(id) } else { row.was }
    }
  }

  // Once that's read back, a row that has had anything entered since the press stays as it is, even
  // if it has left the round. Any other shows what's saved, or goes if it has left.
  claim if @answer is :accepted(_) and @read_back is some(saved) {
    every id, row in rows {
      result.get(id) == if @pressed.get(id)?.cells != row.cells { some(row) } else { saved.get(id) }
    }
  }

  // A refusal loses nothing that's typed.
  claim if @answer is :refused(_) {
    every id, row in rows { result.get(id)?.cells == row.cells }
  }

  var kept = Rows()
  for id, row in rows {
    invariant every other, was in rows {
      kept.get(other) == if _rest.has(other) { none } else { @row_after(other, was) }
    }

    if @row_after(id, row) is some(next) { kept[id] = next }
  }

  kept
}
