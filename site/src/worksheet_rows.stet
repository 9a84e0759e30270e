// What a worksheet holds between saves. It doesn't follow the server, so that a row which was
// changed elsewhere is marked even if that was before the scholar got to it.
import ../../share/cells { Cells }
import ../../share/reading { Proposal }
import ../../share/word { Word }
import ../../src/worksheet { Filling, SavedRow }

pub data Row {
  word: Word,
  was: Proposal?,  // The saved reading, as the scholar last saw it.
  cells: Cells,
  problem: Text? = none,
  was_overtaken: Bool = false,
}

// By character id, in the round's order.
pub fn fresh_rows(saved: [SavedRow]) -> Map<Text, Row> {
  Map.of(saved, it => (it.id, Row { word: it.word, was: it.own, cells: Cells.showing(it.own) }))
}

pub fn Row.is_unsaved(self) -> Bool { not @cells.is_empty() and @cells != Cells.showing(@was) }

pub fn Row.fill(edit self, filling: Filling) {
  Filling { initial, final, tone, evidence, .. } = filling
  @cells = Cells { initial, final, tone, evidence: evidence else @cells.evidence }
}

// A marked row shows what's saved now, so the next Save may replace that.
pub fn Row.catch_up(edit self, own: Proposal?) {
  if @problem is not none and own != @was { (@was, @was_overtaken) = (own, true) }
}

// A Save was accepted, and `sent` is what it had for this row. That's now the saved reading, even
// if it can't be read back.
pub fn Row.note_saved(edit self, sent: Cells?) {
  claim @cells == old @cells
  claim if sent is some(cells) { fails or Cells.showing(@was) == cells } else { @was == old @was }

  (@problem, @was_overtaken) = (none, false)
  if sent is some(cells) { @was = cells.proposal() }
}

// The rows once a Save has been read back. `pressed` has them as they were when it was pressed.
pub fn read_back(
  rows: Map<Text, Row>,
  pressed: Map<Text, Row>,
  saved: [SavedRow],
) -> Map<Text, Row> {
  // A row that has had anything entered since then stays as it is, even if it has left the round.
  claim every id, row in rows {
    if pressed.get(id)?.cells != row.cells { result.get(id) == row }
  }

  // Any other shows what's saved, or goes if it has left.
  claim every id, row in rows {
    if pressed.get(id)?.cells == row.cells { result.get(id) == fresh_rows(saved).get(id) }
  }

  fresh = fresh_rows(saved)
  var kept = Map<Text, Row>()
  for id, row in rows {
    invariant every other, was in rows {
      kept.get(other)
        == if _rest.has(other) {
          none
        } else if pressed.get(other)?.cells != was.cells {
          some(was)
        } else {
          fresh.get(other)
        }
    }

    if pressed.get(id)?.cells != row.cells {
      kept[id] = row
    } else if fresh.get(id) is some(fresh_row) {
      kept[id] = fresh_row
    }
  }

  kept
}
