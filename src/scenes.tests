// Helpers that set a scene, by the calls that the page would make. Those for rounds are in
// meetings.tests.
import calls { Edit, Seen }
import test_tabs { BrowserTab }
import server/scenarios { TestClient }
import ../share/count { reading_of }
import ../share/edition { Choice, Edition, Reason }
import ../share/reading { Evidence, Proposal }
import ../share/word { Glyph, Meaning, Word }
import ./account { joined }
import ./characters
import ./overview
import ./publishing { Docket }
import ./readings

pub fn word_of(glyph: Glyph = "岡", meaning: Meaning = "ridge") -> Word {
  Word { glyph, meaning, period: :middle_chinese }
}

// Returns its id.
pub fn add_character(editor: TestClient, glyph: Glyph = "岡", meaning: Meaning = "ridge") -> Text {
  editor.send(Server.characters.add(word_of(glyph, meaning), ""))
}

// The id of the newest character that has this form.
pub fn id_of_character(viewer: TestClient, glyph: Str) -> Text {
  all = viewer.send(Server.overview.list()).characters
  all.first_where(listed => listed.word.glyph == glyph)?.id else panic("it isn't listed")
}

pub fn proposal_of(spelled: Str, evidence: Evidence = "") -> Proposal {
  Proposal { reading: reading_of(spelled), evidence }
}

// Enters a reading such as "k ang 平", in place of any that the scholar has.
pub fn enter(scholar: TestClient, id: Str, spelled: Str, evidence: Evidence = "") {
  own = scholar.send(Server.characters.one(id)).own
  _ = scholar.send(Server.readings.save(id, Edit.of(own, some(proposal_of(spelled, evidence)))))
}

// Withdraws the reading that the scholar takes to be theirs, and fails if it isn't.
pub fn withdraw(scholar: TestClient, id: Str, spelled: Str, evidence: Evidence = "") {
  scholar.send(Server.readings.withdraw(id, Seen.of(proposal_of(spelled, evidence))))
}

// Fills in the three parts on a character's own screen, and doesn't save them.
pub fn type_reading(tab: BrowserTab, initial: Str, final: Str, tone: Str) {
  tab.type("Initial 聲母", initial)
  tab.type("Final 韻母", final)
  tab.type("Tone 聲調", tone)
}

// The readings that `viewer` is sent, as in "ann: k ang 平", in order of name.
pub fn spellings(viewer: TestClient, id: Str) -> List<Text> {
  ballots = viewer.send(Server.characters.one(id)).ballots else []
  ballots.map(ballot => "{ballot.scholar}: {ballot.reading.spelled()}").sorted()
}

pub fn docket(editor: TestClient, id: Str) -> Docket {
  dossier = editor.send(Server.characters.one(id))
  Docket { ballots: dossier.ballots else [], edition_count: dossier.editions.size }
}

pub fn publish_as(editor: TestClient, id: Str, choice: Choice, reason: Reason) {
  editor.send(Server.publishing.publish(id, Seen.of(docket(editor, id)), choice, reason))
}

// An editor called ed, a character, and the scholars who have read it.
pub data Study { editor: TestClient, id: Text, scholars: List<TestClient> }

// The whole count gives "k ang 平", and the parts give "g ang 平", which is nobody's.
pub const paradox: [Str] = ["k ang 平", "k ang 平", "g ang 上", "g eng 平", "g ong 去"]

// The whole count gives "k ang 平", and the parts are tied on the tone.
pub const tied_tone: [Str] = ["k ang 平", "k ang 平", "k eng 上", "g ang 上"]

// The whole count is tied, and the parts give "k ang 平", which is nobody's.
pub const tied_wholes: [Str] = ["k ang 上", "k eng 平", "g ang 平"]

const scholar_names: [Str] = ["ann", "bo", "cy", "di", "eve", "fu", "gao"]

// Has ann enter the first of these readings, bo the second, and so on.
pub fn study(entered: [Str]) -> Study {
  editor = joined("ed", :editor)
  id = add_character(editor)
  scholars = scholar_names[..entered.size].map(name => joined(name, :scholar))
  for i, scholar in scholars { enter(scholar, id, entered[i]) }
  Study { editor, id, scholars }
}

pub fn Study.address(self) -> Text { "/characters/{@id}" }
pub fn Study.editors_tab(self) -> BrowserTab { @editor.open_tab(@address()) }

pub fn Study.publish(self, choice: Choice, reason: Reason) {
  publish_as(@editor, @id, choice, reason)
}

pub fn Study.editions(self) -> List<Edition> { @editor.send(Server.characters.one(@id)).editions }

// Has a character at each stage. From the oldest:
// - ridge is published with a reading that nobody proposed.
// - east was published from one reading, and has had a second since.
// - horse is published as unresolved.
// - wind is unpublished. Its whole readings are tied, and its parts give one that's nobody's.
// - moon has no readings.
pub fn busy_group() -> Study {
  group = study(paradox)
  Study { editor, scholars, .. } = group
  group.publish(:assembled, "Each part has a majority.")

  east = add_character(editor, "東", "east")
  enter(scholars[0], east, "t ung 平")
  publish_as(editor, east, :whole, "")
  enter(scholars[1], east, "t ung 平")

  horse = add_character(editor, "馬", "horse")
  enter(scholars[0], horse, "m a 上", "莫下切")
  enter(scholars[1], horse, "m æ 上")
  publish_as(editor, horse, :unresolved, "We need more evidence.")

  wind = add_character(editor, "風", "wind")
  for i, spelled in ["p ung 去", "p um 平", "f ung 平"] { enter(scholars[i], wind, spelled) }
  _ = add_character(editor, "月", "moon")
  group
}
