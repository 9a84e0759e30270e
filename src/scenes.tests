// Helpers that set a scene, by the calls that the page would make.
import server/scenarios { TestClient }
import ../share/word { Glyph, Meaning, Word }
import ./characters

pub fn word_of(glyph: Glyph = "岡", meaning: Meaning = "ridge") -> Word {
  Word { glyph, meaning, period: :middle_chinese }
}

// Returns its id.
pub fn add_character(editor: TestClient, glyph: Glyph = "岡", meaning: Meaning = "ridge") -> Text {
  editor.send(Server.characters.add(word_of(glyph, meaning), ""))
}
