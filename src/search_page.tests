// The search boxes of Characters and Rounds.
import test_tabs { BrowserTab, css, role }
import server/scenarios { TestClient, wait }
import ../share/word { Glyph, Meaning }
import ./account { joined }
import ./characters
import ./main { play }
import ./meetings { Meeting, new_meeting }
import ./scenes { add_character, enter, paradox, publish_as, study }

with scenarios, test_tabs

// The rows that are found, as in "東 east".
fn found(tab: BrowserTab, search: Str) -> List<Text> {
  tab.type("Search", search)
  wait(1s)
  expect tab.value("Search") == search
  tab.texts(css(".row-link"))
}

test "a character is found by its other forms, and is shown as it was saved" {
  play(() => {
    ed = joined("ed", :editor)
    _ = add_character(ed, "\u{f914}", "joy")
    _ = add_character(ed, "\u{5140}", "high")
    _ = add_character(ed, "葛", "vine")
    _ = add_character(ed, "乐", "music")
    tab = ed.open_tab("/")
    for search in ["\u{6a02}", "\u{f914}"] { expect found(tab, search) == ["\u{f914} joy"] }
    expect found(tab, "\u{fa0c}") == ["\u{5140} high"]
    expect found(tab, "葛\u{e0100}") == ["葛 vine"]
    expect found(tab, "乐") == ["乐 music"]
    expect found(tab, "high \u{fa0c}").size == 1 and found(tab, "joy \u{fa0c}").is_empty()
  })
}

// Plain and compatibility forms, of both planes, with and without selectors of both kinds, and some
// characters that are merely related.
const forms: [Glyph] = [
  "\u{6a02}", "\u{f914}", "\u{f95c}", "\u{6a02}\u{fe00}", "\u{f914}\u{e0101}", "乐", "楽",
  "\u{4e3d}", "\u{2f800}", "\u{20122}", "\u{2f803}", "葛", "葛\u{e0100}", "葛\u{e0101}", "\u{fa0e}",
]

test "a search for one form finds another exactly when adding calls them the same" {
  set_time_limit(3m)
  play(() => {
    ed = joined("ed", :editor)
    for i, form in forms { _ = add_character(ed, form, "sense {i}") }
    tab = ed.open_tab("/")
    searches = forms.map(form => found(tab, form))
    tab.close()
    for i, listed in forms {
      for j, typed in forms {
        is_same = is_refused(ed, typed, "sense {i}")
        expect (listed, typed, searches[j].has("{listed} sense {i}")) == (listed, typed, is_same)
      }
    }
  })
}

// Whether adding this word is refused as a repeat. It leaves the list as it was.
fn is_refused(editor: TestClient, glyph: Glyph, meaning: Meaning) -> Bool {
  id = add_character(editor, glyph, meaning) catch e {
    expect e.message.contains("already listed")
    return true
  }

  editor.send(Server.characters.remove(id))
  false
}

// 岡's counts differ, and so do 東's, which is in the open round. 馬 agrees, and is the only one
// that's published. 弓 is tied, and 月 has no readings.
fn each_standing() -> Meeting {
  group = study(paradox)
  (editor, scholars) = (group.editor, group.scholars)
  meeting = Meeting(editor, scholars, ["東→east"])
  meeting.enter_all("東", paradox)
  horse = add_character(editor, "馬", "horse")
  enter(scholars[0], horse, "m æ 上")
  publish_as(editor, horse, :whole, "")
  bow = add_character(editor, "弓", "bow")
  for i, spelled in ["k juwŋ 平", "g iuŋ 去"] { enter(scholars[i], bow, spelled) }
  _ = add_character(editor, "月", "moon")
  meeting
}

test "a character is found by the standing that its row shows to that person" {
  set_time_limit(2m)
  play(() => {
    meeting = each_standing()
    (tab, members_tab) = (meeting.editor.open_tab("/"), joined("mei").open_tab("/"))
    for (search, for_editor, for_member) in [
      ("Differ", "岡 ridge", ""),
      ("differ", "岡 ridge", ""),
      ("Sealed", "東 east", ""),
      ("Agree", "馬 horse", "馬 horse"),
      ("Tied", "弓 bow", ""),
      ("None yet", "月 moon", ""),
      ("split", "", ""),
    ] {
      expect found(tab, search).join(", ") == for_editor
      expect found(members_tab, search).join(", ") == for_member
    }

    meeting.close()
    wait(15s)
    expect found(tab, "Differ") == ["東 east", "岡 ridge"] and found(tab, "Sealed").is_empty()
  })
}

test "a round is found by the standing that its row shows" {
  play(() => {
    meeting = new_meeting(scholar_count: 0)
    meeting.close()
    tab = meeting.another(["江→river"], title: "江韻").editor.open_tab("/rounds")
    expect found(tab, "Closed") == ["東韻"]
    for search in ["open", "sealed"] { expect found(tab, search) == ["江韻"] }
  })
}

// The code's own names for the standings, and words of the Published column.
const unsearched_words: [Str] = [
  "split", "agreed", "readings", "no_readings", "true", "false", "yes", "is_closed", "study",
  "Entered",
]

// Tries every word that the list has, and those above. Each has to find just the rows that show it.
fn check_search(tab: BrowserTab) {
  names = tab.texts(css(".row-link"))
  shown = List.filled_by(names.size, i => {
    cells = css("tbody tr:nth-child({i + 1}) > :not(:has(.publication))")
    tab.texts(cells).join(" ").lower_ascii()
  })

  every_standing = "differ agree tied sealed none yet open closed"
  words = "{shown.join(" ")} {every_standing} {unsearched_words.join(" ")}"
  for word in Set.of(words.words().list().map(it => it.lower_ascii())) {
    showing = List.filled_by(names.size, i => i).filter(i => shown[i].contains(word))
    expect (word, found(tab, word.upper_ascii())) == (word, showing.map(i => names[i]))
  }
}

test "on both lists, a word finds exactly the rows that show it to that person" {
  set_time_limit(3m)
  play(() => {
    meeting = each_standing()
    meeting.another(["江→river"]).close()
    check_search(
      each(
        meeting.editor.open_tab("/"),
        meeting.scholars[0].open_tab("/"),
        joined("mei").open_tab("/"),
        meeting.editor.open_tab("/rounds"),
      )
    )
  })
}

test "the standings sort in their own order, with the hidden last, and have no filter" {
  play(() => {
    tab = each_standing().editor.open_tab("/?sort=verdict")
    expect tab.texts(css(".verdict")) == ["None yet", "Agree", "Differ", "Tied", "Sealed"]
    tab.click("Counts today")
    expect tab.texts(css(".verdict")) == ["Tied", "Differ", "Agree", "None yet", "Sealed"]
    expect not tab.is_visible("Filter by Counts today")
  })
}

test "a hidden column is still searched, and a standing and a form have to fit the same row" {
  play(() => {
    ed = study(paradox).editor
    _ = add_character(ed, "\u{f914}", "joy")
    tab = ed.open_tab("/")
    tab.click("Columns")
    tab.click(role(:checkbox, "Counts today"))
    tab.press("escape")
    expect tab.count(css(".verdict")) == 0
    expect found(tab, "Differ") == ["岡 ridge"]
    expect found(tab, "none \u{6a02}") == ["\u{f914} joy"]
    expect found(tab, "differ \u{6a02}").is_empty()
  })
}
