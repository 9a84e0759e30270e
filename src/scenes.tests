// Helpers that set a scene, by the calls that the page would make.
import calls { Edit, Seen }
import test_tabs { BrowserTab }
import server/scenarios { TestClient }
import ../share/cells { Cells }
import ../share/count { reading_of }
import ../share/edition { Choice, Edition, Reason }
import ../share/reading { Evidence, Proposal }
import ../share/word { Glyph, Meaning, Word }
import ./account { joined }
import ./agenda
import ./characters
import ./overview
import ./publishing { Docket }
import ./readings
import ./round_views
import ./rounds
import ./state { Title }
import ./worksheet { TypedRow }

pub fn word_of(glyph: Glyph = "岡", meaning: Meaning = "ridge") -> Word {
  Word { glyph, meaning, period: :middle_chinese }
}

// Returns its id.
pub fn add_character(editor: TestClient, glyph: Glyph = "岡", meaning: Meaning = "ridge") -> Text {
  editor.send(Server.characters.add(word_of(glyph, meaning), ""))
}

pub fn proposal_of(spelled: Str, evidence: Evidence = "") -> Proposal {
  Proposal { reading: reading_of(spelled), evidence }
}

// Enters a reading such as "k ang 平", in place of any that the scholar has.
pub fn enter(scholar: TestClient, id: Str, spelled: Str, evidence: Evidence = "") {
  own = scholar.send(Server.characters.one(id)).own
  _ = scholar.send(Server.readings.save(id, Edit.of(own, some(proposal_of(spelled, evidence)))))
}

// The readings that `viewer` is sent, as in "ann: k ang 平", in order of name.
pub fn spellings(viewer: TestClient, id: Str) -> List<Text> {
  ballots = viewer.send(Server.characters.one(id)).ballots else []
  ballots.map(ballot => "{ballot.scholar}: {ballot.reading.spelled()}").sorted()
}

pub fn docket(editor: TestClient, id: Str) -> Docket {
  dossier = editor.send(Server.characters.one(id))
  Docket { ballots: dossier.ballots else [], edition_count: dossier.editions.size }
}

pub fn publish_as(editor: TestClient, id: Str, choice: Choice, reason: Reason) {
  editor.send(Server.publishing.publish(id, Seen.of(docket(editor, id)), choice, reason))
}

// An editor called ed, a character, and the scholars who have read it.
pub data Study { editor: TestClient, id: Text, scholars: List<TestClient> }

// The whole count gives "k ang 平", and the parts give "g ang 平", which is nobody's.
pub const paradox: [Str] = ["k ang 平", "k ang 平", "g ang 上", "g eng 平", "g ong 去"]

// The whole count gives "k ang 平", and the parts are tied on the tone.
pub const tied_tone: [Str] = ["k ang 平", "k ang 平", "k eng 上", "g ang 上"]

// The whole count is tied, and the parts give "k ang 平", which is nobody's.
pub const tied_wholes: [Str] = ["k ang 上", "k eng 平", "g ang 平"]

const scholar_names: [Str] = ["ann", "bo", "cy", "di", "eve", "fu", "gao"]

// Has ann enter the first of these readings, bo the second, and so on.
pub fn study(entered: [Str]) -> Study {
  editor = joined("ed", :editor)
  id = add_character(editor)
  scholars = scholar_names[..entered.size].map(name => joined(name, :scholar))
  for i, scholar in scholars { enter(scholar, id, entered[i]) }
  Study { editor, id, scholars }
}

pub fn Study.address(self) -> Text { "/characters/{@id}" }
pub fn Study.editors_tab(self) -> BrowserTab { @editor.open_tab(@address()) }

pub fn Study.publish(self, choice: Choice, reason: Reason) {
  publish_as(@editor, @id, choice, reason)
}

pub fn Study.editions(self) -> List<Edition> { @editor.send(Server.characters.one(@id)).editions }

// Has a character at each stage. From the oldest:
// - ridge is published with a reading that nobody proposed.
// - east was published from one reading, and has had a second since.
// - horse is published as unresolved.
// - wind is unpublished. Its whole readings are tied, and its parts give one that's nobody's.
// - moon has no readings.
pub fn busy_group() -> Study {
  group = study(paradox)
  Study { editor, scholars, .. } = group
  group.publish(:assembled, "Each part has a majority.")

  east = add_character(editor, "東", "east")
  enter(scholars[0], east, "t ung 平")
  publish_as(editor, east, :whole, "")
  enter(scholars[1], east, "t ung 平")

  horse = add_character(editor, "馬", "horse")
  enter(scholars[0], horse, "m a 上", "莫下切")
  enter(scholars[1], horse, "m æ 上")
  publish_as(editor, horse, :unresolved, "We need more evidence.")

  wind = add_character(editor, "風", "wind")
  for i, spelled in ["p ung 去", "p um 平", "f ung 平"] { enter(scholars[i], wind, spelled) }
  _ = add_character(editor, "月", "moon")
  group
}

// Text to paste. In each line, → stands for a tab.
pub fn pasted(lines: [Str]) -> Text { lines.map(line => "{line.replace("→", "\t")}\r\n").join("") }

// Returns its id.
pub fn open_round(editor: TestClient, lines: [Str], title: Title = "東韻") -> Text {
  editor.send(Server.rounds.open(title, :middle_chinese, pasted(lines)))
}

// The id of the newest character that has this form.
pub fn id_of(viewer: TestClient, glyph: Str) -> Text {
  all = viewer.send(Server.overview.list()).characters
  all.first_where(listed => listed.word.glyph == glyph)?.id else panic("it isn't listed")
}

pub const east_rhymes: [Str] = ["東→east", "同→same", "弓→bow", "風→wind", "中→middle", "空→empty"]

// An editor called ed, a round of `east_rhymes`, and scholars called s1 to s5.
pub data Meeting { editor: TestClient, id: Text, scholars: List<TestClient> }

pub fn new_meeting(scholar_count: Size = 5) -> Meeting {
  editor = joined("ed", :editor)
  scholars = List.filled_by(scholar_count, i => joined("s{i + 1}", :scholar))
  Meeting { editor, id: open_round(editor, east_rhymes), scholars }
}

// Its round is still open. 中's counts differ, 弓 is tied, 風 has no readings, and the rest agree.
pub fn prepared_meeting() -> Meeting {
  meeting = new_meeting()
  meeting.enter_all("東", ["t uwŋ 平", "t uwŋ 平", "t uwŋ 平", "t uwŋ 平", "t uŋ 平"])
  meeting.enter_all("同", ["d -uwŋ 平"])
  meeting.enter_all("弓", ["k juwŋ 平", "g iuŋ 去"])
  meeting.enter_all("中", ["t juwŋ 平", "t juwŋ 平", "ʈ iuŋ 平", "ʈ uwŋ 平", "ʈ juwŋ 去"])
  meeting.enter_all("空", ["k' uwŋ 平", "k' uwŋ 平", "k’ uwŋ 平"])
  meeting
}

fn Meeting.enter_all(self, glyph: Str, entered: [Str]) {
  id = @character(glyph)
  for i, spelled in entered { enter(@scholars[i], id, spelled) }
}

// Returns its id.
pub fn Meeting.character(self, glyph: Str) -> Text { id_of(@editor, glyph) }

pub fn Meeting.close(self) { @editor.send(Server.rounds.close(@id)) }
pub fn Meeting.address(self) -> Text { "/rounds/{@id}" }

// A worksheet's row, whose cells are written as in "t|uwŋ|平|德紅切".
pub fn typed(cells: Str, was: Proposal? = none) -> TypedRow {
  [initial, final, tone, evidence] = cells.split('|').list() else panic("a row has four cells")
  TypedRow { was, cells: Cells { initial, final, tone, evidence } }
}

// What this scholar has saved in the round, as in "東 t uwŋ 平 德紅切".
pub fn Meeting.saved_by(self, scholar: TestClient) -> List<Text> {
  sheet = scholar.send(Server.worksheet.sheet(@id)) else panic("the round has gone")
  sheet.rows.filter_map(row => {
    own = try row.own
    Text("{row.word.glyph} {own.reading.spelled()} {own.evidence}".trim())
  })
}

// The call that saves these rows, which are given by their written forms.
pub fn Meeting.saving(self, rows: [(Str, TypedRow)]) -> calls.ExportCall<()> {
  Server.worksheet.save(@id, Map.of(rows, ((glyph, row)) => (@character(glyph), row)))
}

// The call that publishes these characters together, as they stand now.
pub fn Meeting.publishing(self, glyphs: [Str]) -> calls.ExportCall<()> {
  items = @editor.send(Server.agenda.items(@id))
  ticked = glyphs.flat_map(glyph => items.filter(item => item.word.glyph == glyph))
  Server.agenda.publish_together(@id, Map.of(ticked, item => (item.id, item.fingerprint)))
}

// The written forms of the characters that have an edition, from the oldest.
pub fn Meeting.published(self) -> Text {
  all = @editor.send(Server.overview.list()).characters.reversed()
  all.filter(listed => listed.published is not none).map(listed => Text(listed.word.glyph)).join("")
}

// The call that takes this character out of the round.
pub fn Meeting.taking_out(self, glyph: Str) -> calls.ExportCall<Bool> {
  Server.rounds.take_out(@id, @character(glyph))
}

// The written forms of the round's characters, in its order.
pub fn Meeting.glyphs(self) -> Text {
  @editor.send(Server.round_views.one(@id)).characters.map(it => Text(it.word.glyph)).join("")
}

// An open round of 東, 江, 同, 弓 and 風, with three scholars. 江 has sources, and doesn't belong.
// 東 has two readings, and 同 has one.
pub fn meeting_with_stray() -> Meeting {
  editor = joined("ed", :editor)
  scholars = List.filled_by(3, i => joined("s{i + 1}", :scholar))
  id = open_round(editor, ["東→east", "江→river", "同→same", "弓→bow", "風→wind"])
  meeting = Meeting { editor, id, scholars }
  _ = editor.send(
    Server.characters.set_sources(meeting.character("江"), Edit.of("", "廣韻 古雙切"))
  )
  meeting.enter_all("東", ["t uwŋ 平", "t uwŋ 平"])
  meeting.enter_all("同", ["d uwŋ 平"])
  meeting
}

// A closed round in which 東, 同 and 弓 agree, and the rest have no readings.
pub fn agreed_meeting() -> Meeting {
  meeting = new_meeting(1)
  for glyph in ["東", "同", "弓"] { meeting.enter_all(glyph, ["t uwŋ 平"]) }
  meeting.close()
  meeting
}
