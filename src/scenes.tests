// Helpers that set a scene, by the calls that the page would make.
import calls { Edit }
import server/scenarios { TestClient }
import ../share/count { reading_of }
import ../share/reading { Evidence, Proposal }
import ../share/word { Glyph, Meaning, Word }
import ./characters
import ./readings

pub fn word_of(glyph: Glyph = "岡", meaning: Meaning = "ridge") -> Word {
  Word { glyph, meaning, period: :middle_chinese }
}

// Returns its id.
pub fn add_character(editor: TestClient, glyph: Glyph = "岡", meaning: Meaning = "ridge") -> Text {
  editor.send(Server.characters.add(word_of(glyph, meaning), ""))
}

pub fn proposal_of(spelled: Str, evidence: Evidence = "") -> Proposal {
  Proposal { reading: reading_of(spelled), evidence }
}

// Enters a reading such as "k ang 平", in place of any that the scholar has.
pub fn enter(scholar: TestClient, id: Str, spelled: Str, evidence: Evidence = "") {
  own = scholar.send(Server.characters.one(id)).own
  _ = scholar.send(Server.readings.save(id, Edit.of(own, some(proposal_of(spelled, evidence)))))
}

// The readings that `viewer` is sent, as in "ann: k ang 平", in order of name.
pub fn spellings(viewer: TestClient, id: Str) -> List<Text> {
  ballots = viewer.send(Server.characters.one(id)).ballots else []
  ballots.map(ballot => "{ballot.scholar}: {ballot.reading.spelled()}").sorted()
}
