// How a reading is drawn. Each part keeps its own color on every screen.
import ../../share/count { Supported }
import ../../share/reading { Reading, Slot }

// For a reading that's taken from a ballot. Draw any other with `Outcome`.
pub view Syllable(reading: Reading) {
  <span class="syllable">
    <Piece slot={:initial} text={reading.initial}/>" "
    <Piece slot={:final} text={reading.final}/>" "
    <Piece slot={:tone} text={reading.tone}/>
  </span>
}

pub view Piece(slot: Slot, text: Str, is_plain: Bool = false) {
  <span class="piece piece-{slot.name}" class.uncolored={is_plain} lang="zh-Hant-TW">{text}</span>
}

// A reading that a count has produced, which always comes with its label.
pub view Outcome(supported: Supported, is_large: Bool = false) {
  <span class="outcome" class.large={is_large}>
    <Syllable reading={supported.reading}/>" "
    <span class="support" class.unproposed={supported.is_unproposed()}>{supported.label()}</span>
  </span>
}

// Stands where a reading would, if there were no tie.
pub view Unresolved(why: Str) {
  <span class="outcome large">
    <span class="unresolved">"Unresolved"</span>" "<span class="support">{why}</span>
  </span>
}
