// What a worksheet holds between saves. It doesn't follow the server, so that a row which was
// changed elsewhere is marked even if that was before the scholar got to it.
import ../../share/cells { Cells }
import ../../share/reading { Proposal }
import ../../share/word { Word }
import ../../src/worksheet { Filling, SavedRow }

pub data Row {
  word: Word,
  was: Proposal?,  // The saved reading, as the scholar last saw it.
  cells: Cells,
  problem: Text? = none,        // Why the last Save marked it.
  was_overtaken: Bool = false,  // Whether `was` came from a change elsewhere, which it then shows.
}

// By character id, in the round's order.
pub type Rows = Map<Text, Row>

pub fn fresh_rows(saved: [SavedRow]) -> Rows {
  Map.of(saved, it => (it.id, Row { word: it.word, was: it.own, cells: Cells.showing(it.own) }))
}

pub fn Row.is_unsaved(self) -> Bool { not @cells.is_empty() and @cells != Cells.showing(@was) }

pub fn Row.fill(edit self, filling: Filling) {
  Filling { initial, final, tone, evidence, .. } = filling
  @cells = Cells { initial, final, tone, evidence: evidence else @cells.evidence }
}
