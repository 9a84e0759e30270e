// Helpers for a scene that has a round. Begin with `new_meeting`, or with one of the three meetings
// at the end, which already have readings.
import calls { Edit }
import server/scenarios { TestClient }
import ../share/cells { Cells }
import ../share/reading { Proposal }
import ./account { joined }
import ./agenda
import ./characters
import ./overview
import ./round_views
import ./rounds
import ./scenes { enter, id_of_character }
import ./state { Title }
import ./worksheet { TypedRow }

// Text to paste. In each line, → stands for a tab.
pub fn pasted(lines: [Str]) -> Text { lines.map(line => "{line.replace("→", "\t")}\r\n").join("") }

// Returns its id.
pub fn open_round(editor: TestClient, lines: [Str], title: Title = "東韻") -> Text {
  editor.send(Server.rounds.open(title, :middle_chinese, pasted(lines)))
}

pub const east_rhymes: [Str] = ["東→east", "同→same", "弓→bow", "風→wind", "中→middle", "空→empty"]

// A round, with its editor and its scholars.
pub data Meeting { editor: TestClient, id: Text, scholars: List<TestClient> }

// Opens a round for people who have already joined.
pub fn Meeting.new(
  editor: TestClient,
  scholars: [TestClient],
  lines: [Str],
  title: Title = "東韻",
) -> Meeting {
  Meeting { editor, id: open_round(editor, lines, title: title), scholars }
}

// Opens a round in a new group, whose editor is called ed, and whose scholars are s1, s2 and so on.
pub fn new_meeting(scholar_count: Size = 1, lines: [Str] = east_rhymes) -> Meeting {
  editor = joined("ed", :editor)
  Meeting(editor, List.filled_by(scholar_count, i => joined("s{i + 1}", :scholar)), lines)
}

// Opens another round for the same people.
pub fn Meeting.another(self, lines: [Str], title: Title = "江韻") -> Meeting {
  Meeting(@editor, @scholars, lines, title: title)
}

// Has the first scholar enter the first of these readings, the second the second, and so on.
pub fn Meeting.enter_all(self, glyph: Str, entered: [Str]) {
  id = @character(glyph)
  for i, spelled in entered { enter(@scholars[i], id, spelled) }
}

// Returns its id.
pub fn Meeting.character(self, glyph: Str) -> Text { id_of_character(@editor, glyph) }

pub fn Meeting.close(self) { @editor.send(Server.rounds.close(@id)) }
pub fn Meeting.address(self) -> Text { "/rounds/{@id}" }

// A worksheet's row, whose cells are written as in "t|uwŋ|平|德紅切".
pub fn typed(cells: Str, was: Proposal? = none) -> TypedRow {
  [initial, final, tone, evidence] = cells.split('|').list() else panic("a row has four cells")
  TypedRow { was, cells: Cells { initial, final, tone, evidence } }
}

// What this scholar has saved in the round, as in "東 t uwŋ 平 德紅切".
pub fn Meeting.saved_by(self, scholar: TestClient) -> List<Text> {
  sheet = scholar.send(Server.worksheet.sheet(@id)) else panic("the round has gone")
  sheet.rows.filter_map(row => {
    own = try row.own
    Text("{row.word.glyph} {own.reading.spelled()} {own.evidence}".trim())
  })
}

// The call that saves these rows, which are given by their written forms.
pub fn Meeting.saving(self, rows: [(Str, TypedRow)]) -> calls.ExportCall<()> {
  Server.worksheet.save(@id, Map.of(rows, ((glyph, row)) => (@character(glyph), row)))
}

// The call that publishes these characters together, as they stand now.
pub fn Meeting.publishing(self, glyphs: [Str]) -> calls.ExportCall<()> {
  items = @editor.send(Server.agenda.items(@id))
  ticked = glyphs.flat_map(glyph => items.filter(item => item.word.glyph == glyph))
  Server.agenda.publish_together(@id, Map.of(ticked, item => (item.id, item.fingerprint)))
}

// The written forms of the characters that have an edition, from the oldest.
pub fn Meeting.published(self) -> Text {
  all = @editor.send(Server.overview.list()).characters.reversed()
  all.filter(listed => listed.published is not none).map(listed => Text(listed.word.glyph)).join("")
}

// The call that takes this character out of the round.
pub fn Meeting.taking_out(self, glyph: Str) -> calls.ExportCall<Bool> {
  Server.rounds.take_out(@id, @character(glyph))
}

// The written forms of the round's characters, in its order.
pub fn Meeting.glyphs(self) -> Text {
  @editor.send(Server.round_views.one(@id)).characters.map(it => Text(it.word.glyph)).join("")
}

// An open round of `east_rhymes`, with five scholars. 中's counts differ, 弓 is tied, 風 has no
// readings, and the rest agree.
pub fn prepared_meeting() -> Meeting {
  meeting = new_meeting(scholar_count: 5)
  meeting.enter_all("東", ["t uwŋ 平", "t uwŋ 平", "t uwŋ 平", "t uwŋ 平", "t uŋ 平"])
  meeting.enter_all("同", ["d -uwŋ 平"])
  meeting.enter_all("弓", ["k juwŋ 平", "g iuŋ 去"])
  meeting.enter_all("中", ["t juwŋ 平", "t juwŋ 平", "ʈ iuŋ 平", "ʈ uwŋ 平", "ʈ juwŋ 去"])
  meeting.enter_all("空", ["k' uwŋ 平", "k' uwŋ 平", "k’ uwŋ 平"])
  meeting
}

// An open round with three scholars. 江 has sources, and doesn't belong. 東 has two readings, and
// 同 has one.
pub fn meeting_with_stray() -> Meeting {
  lines: [Str] = ["東→east", "江→river", "同→same", "弓→bow", "風→wind"]
  meeting = new_meeting(scholar_count: 3, lines: lines)
  river = meeting.character("江")
  _ = meeting.editor.send(Server.characters.set_sources(river, Edit.of("", "廣韻 古雙切")))
  meeting.enter_all("東", ["t uwŋ 平", "t uwŋ 平"])
  meeting.enter_all("同", ["d uwŋ 平"])
  meeting
}

// A closed round of `east_rhymes`, with one scholar. 東, 同 and 弓 agree, and the rest have no
// readings.
pub fn agreed_meeting() -> Meeting {
  meeting = new_meeting()
  for glyph in ["東", "同", "弓"] { meeting.enter_all(glyph, ["t uwŋ 平"]) }
  meeting.close()
  meeting
}
