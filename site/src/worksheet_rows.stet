// What a worksheet holds between saves. It doesn't follow the server, so that a row which was
// changed elsewhere is marked even if that was before the scholar got to it.
import ../../share/cells { Cells }
import ../../share/reading { Proposal }
import ../../share/word { Word }
import ../../src/worksheet { Filling, SavedRow }

pub data Row {
  word: Word,
  was: Proposal?,  // The saved reading, as the scholar last saw it.
  cells: Cells,
  problem: Text? = none,
  was_overtaken: Bool = false,
}

// By character id, in the round's order.
pub fn fresh_rows(saved: [SavedRow]) -> Map<Text, Row> {
  Map.of(saved, it => (it.id, Row { word: it.word, was: it.own, cells: Cells.showing(it.own) }))
}

pub fn Row.is_unsaved(self) -> Bool { not @cells.is_empty() and @cells != Cells.showing(@was) }

pub fn Row.fill(edit self, filling: Filling) {
  Filling { initial, final, tone, evidence, .. } = filling
  @cells = Cells { initial, final, tone, evidence: evidence else @cells.evidence }
}

// A marked row shows what's saved now, so the next Save may replace that.
pub fn Row.mark(edit self, problem: Text?, saved: SavedRow?) {
  @problem = problem
  if problem is not none and saved is some(now) and now.own != @was {
    (@was, @was_overtaken) = (now.own, true)
  }
}
