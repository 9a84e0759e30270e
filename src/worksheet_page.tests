import test_tabs { BrowserTab, becomes_true, css }
import server/scenarios { wait }
import ./characters
import ./main { play }
import ./meetings { Meeting, meeting_with_stray, new_meeting, open_round, pasted }
import ./scenes { enter, withdraw }

with scenarios, test_tabs

fn worksheet_of(meeting: Meeting) -> BrowserTab {
  tab = meeting.scholars[0].open_tab(meeting.address())
  tab.click("Your worksheet")
  tab
}

const cell_labels: [Str] = ["Initial of", "Final of", "Tone of", "Evidence for"]

// A row's cells are written as in "t|uwŋ|平|德紅切".
fn shown(tab: BrowserTab, word: Str) -> Text {
  cell_labels.map(label => tab.value("{label} {word}")).join("|")
}

fn type_row(tab: BrowserTab, word: Str, cells: Str) {
  for i, cell in cells.split('|').list() { tab.type("{cell_labels[i]} {word}", cell) }
}

fn paste_lines(tab: BrowserTab, lines: [Str]) {
  tab.click("Paste readings")
  tab.paste("Your lines", pasted(lines))
  tab.click("Fill the rows")
}

fn marked(tab: BrowserTab) -> List<Text> { tab.texts(css("tr:has(.problem) .hanzi")) }

test "a paste fills rows without saving, and one bad row or line stops all the others" {
  play(() => {
    meeting = new_meeting()
    (tab, s1) = (worksheet_of(meeting), meeting.scholars[0])
    paste_lines(tab, ["同→same→d→-uwŋ→平", "東→east→t →uwŋ→平→德紅切"])
    expect tab.is_visible("2 unsaved rows") and meeting.saved_by(s1).is_empty()
    tab.click("Save")
    expect tab.is_visible("Nothing was saved. Check 1 marked row.")
    expect marked(tab) == ["東"] and meeting.saved_by(s1).is_empty()
    expect shown(tab, "東 east") == "t |uwŋ|平|德紅切" and tab.is_focused("Initial of 東 east")

    tab.type("Initial of 東 east", "t")
    tab.click("Save")
    expect meeting.saved_by(s1) == ["東 t uwŋ 平 德紅切", "同 d -uwŋ 平"]
    expect marked(tab).is_empty() and tab.is_visible("0 unsaved rows")
    expect shown(tab, "同 same") == "d|-uwŋ|平|"

    paste_lines(tab, ["弓→bow→k→juwŋ→平", "江→river→k→æwŋ→平"])
    expect tab.texts(css(".field-error")) == ["Line 2: Its word has no row in this round."]
    tab.click("Cancel")
    expect shown(tab, "弓 bow") == "|||"
  })
}

test "a line with no evidence cell keeps its row's evidence, and an empty cell clears it" {
  play(() => {
    meeting = new_meeting()
    s1 = meeting.scholars[0]
    for glyph in ["東", "同"] { enter(s1, meeting.character(glyph), "t uŋ 平", "廣韻\n切韻") }
    tab = worksheet_of(meeting)
    paste_lines(tab, ["東→east→t→uwŋ→平", "同→same→d→uwŋ→平→"])
    tab.click("Save")
    expect meeting.saved_by(s1) == ["東 t uwŋ 平 廣韻\n切韻", "同 d uwŋ 平"]
  })
}

test "a row that was changed on another device stops the save, and a cleared row withdraws nothing" {
  set_time_limit(2m)
  play(() => {
    meeting = new_meeting()
    (s1, bow) = (meeting.scholars[0], meeting.character("弓"))
    enter(s1, meeting.character("同"), "d -uwŋ 平")
    enter(s1, bow, "k juwŋ 平")
    meeting.close()
    tab = worksheet_of(meeting)
    enter(s1, bow, "k iuŋ 平", "居戎切")
    wait(each(0s, 15s))  // The page may or may not have heard of it.
    tab.type("Initial of 弓 bow", "g")
    type_row(tab, "風 wind", "p|juwŋ|平|")
    tab.click("Save")
    expect marked(tab) == ["弓"] and meeting.saved_by(s1) == ["同 d -uwŋ 平", "弓 k iuŋ 平 居戎切"]
    expect shown(tab, "弓 bow") == "g|juwŋ|平|" and shown(tab, "風 wind") == "p|juwŋ|平|"
    expect tab.texts(css(".elsewhere")) == ["Saving again replaces k iuŋ 平 居戎切"]

    fresh = worksheet_of(meeting)
    type_row(fresh, "同 same", "|||")
    type_row(fresh, "風 wind", "p|juwŋ|平|")
    fresh.click("Save")
    expect meeting.saved_by(s1) == ["同 d -uwŋ 平", "弓 k iuŋ 平 居戎切", "風 p juwŋ 平"]
    expect shown(fresh, "同 same") == "d|-uwŋ|平|"
  })
}

test "a second Save replaces only the change that the scholar was shown" {
  play(() => {
    meeting = new_meeting()
    (tab, s1, bow) = (worksheet_of(meeting), meeting.scholars[0], meeting.character("弓"))
    type_row(tab, "弓 bow", "g|iuŋ|去|")
    enter(s1, bow, "k juwŋ 平")
    tab.click("Save")
    withdraw(s1, bow, "k juwŋ 平")
    wait(15s)
    tab.click("Save")
    expect tab.is_visible("You withdrew it. Saving again enters it.")
    expect meeting.saved_by(s1).is_empty()
    tab.click("Save")
    expect meeting.saved_by(s1) == ["弓 g iuŋ 去"]
  })
}

test "a row with several problems is told just the first" {
  play(() => {
    meeting = new_meeting()
    (tab, s1, too_long) = (worksheet_of(meeting), meeting.scholars[0], "證".repeat(601))
    paste_lines(tab, ["東→east→t→→→{too_long}", "同→same→d→uwŋ→→{too_long}", "弓→bow→k→→平"])
    enter(s1, meeting.character("弓"), "k juwŋ 平")
    bad_final = "The final needs 1 to 24 characters, with no spaces. Write ∅ if there's none."
    bad_tone = "The tone needs 1 to 24 characters, with no spaces. Write ∅ if there's none."
    for bows_problem in ["This was changed elsewhere meanwhile.", bad_final] {
      tab.click("Save")
      expect marked(tab) == ["東", "同", "弓"]
      expect tab.texts(css(".problem")) == [bad_final, bad_tone, bows_problem]
      expect tab.texts(css("tr:has(.elsewhere) :is(.hanzi, .elsewhere)"))
        == ["弓", "Saving again replaces k juwŋ 平"]
      expect meeting.saved_by(s1) == ["弓 k juwŋ 平"]
    }
  })
}

test "a row whose character was removed is marked, and keeps what's typed" {
  play(() => {
    meeting = new_meeting()
    tab = worksheet_of(meeting)
    paste_lines(tab, ["東→east→t→uwŋ→平", "同→same→d→uwŋ→平"])
    meeting.editor.send(Server.characters.remove(meeting.character("東")))
    wait(15s)
    tab.click("Save")
    expect marked(tab) == ["東"] and shown(tab, "東 east") == "t|uwŋ|平|"
    type_row(tab, "東 east", "|||")
    tab.click("Save")
    expect meeting.saved_by(meeting.scholars[0]) == ["同 d uwŋ 平"]
    expect tab.texts(css(".hanzi")) == ["同", "弓", "風", "中", "空"]
  })
}

test "a row whose character was taken out is marked, even once it's in another round" {
  play(() => {
    meeting = meeting_with_stray()
    s3 = meeting.scholars[2]
    tab = s3.open_tab("{meeting.address()}/worksheet")
    _ = meeting.editor.send(meeting.taking_out("江"))
    if each(false, true) { _ = open_round(meeting.editor, ["江→river"]) }
    wait(each(0s, 15s))  // The page may or may not have heard of it.
    type_row(tab, "江 river", "k|æwŋ|平|")
    type_row(tab, "弓 bow", "k|juwŋ|平|")
    tab.click("Save")
    expect marked(tab) == ["江"] and meeting.saved_by(s3).is_empty()
    expect shown(tab, "江 river") == "k|æwŋ|平|" and shown(tab, "弓 bow") == "k|juwŋ|平|"

    type_row(tab, "江 river", "|||")
    tab.click("Save")
    expect meeting.saved_by(s3) == ["弓 k juwŋ 平"]
    expect s3.send(Server.characters.one(meeting.character("江"))).own is none
    expect tab.texts(css(".hanzi")) == ["東", "同", "弓", "風"]
  })
}

test "a worksheet keeps what's typed when its round is emptied" {
  play(() => {
    lone = new_meeting().another(["江→river"])
    tab = worksheet_of(lone)
    paste_lines(tab, ["江→river→k→æwŋ→平→古雙切"])
    _ = lone.editor.send(lone.taking_out("江"))
    wait(each(0s, 15s))
    tab.click("Save")
    expect marked(tab) == ["江"] and shown(tab, "江 river") == "k|æwŋ|平|古雙切"

    type_row(tab, "江 river", "|||")
    tab.click("Save")
    expect tab.texts(css("h1")) == ["There's no such round."]
    tab.reload()
    expect tab.texts(css("h1")) == ["There's no such round."]
  })
}

test "leaving asks first, just while there are unsaved rows, and a lost reply does no harm" {
  play(() => {
    meeting = new_meeting()
    tab = worksheet_of(meeting)
    paste_lines(tab, ["東→east→t→uwŋ→平"])
    tab.click("Handbook")
    expect tab.browser_messages().join("").contains("Leave without saving your worksheet?")
    expect shown(tab, "東 east") == "t|uwŋ|平|"
    tab.set_network(:lost_reply(1))
    tab.click("Save")
    wait(45s)
    tab.click("Handbook")
    expect tab.address() == "/handbook" and meeting.saved_by(meeting.scholars[0]) == ["東 t uwŋ 平"]
  })
}

test "on a phone, every field fits the screen, and there are keys for the symbols" {
  play(() => {
    meeting = new_meeting()
    tab = worksheet_of(meeting)
    tab.resize(360, 740)
    save = tab.bounding_box("Save")
    expect save.y + save.height <= tab.bounding_box(css("nav")).y
    type_row(tab, "中 middle", "|iu|平|陟弓切")
    for (label, key) in [("Initial", "Add ʈ to the initial"), ("Final", "Add ŋ to the final")] {
      tab.focus("{label} of 中 middle")
      tab.click(key)
    }

    boxes = tab.bounding_boxes(css("td input, td textarea"))
    expect boxes.size == 24 and boxes.all(box => box.width >= 60.0 and box.x + box.width <= 360.0)
    tab.click("Save")
    expect meeting.saved_by(meeting.scholars[0]) == ["中 ʈ iuŋ 平 陟弓切"]
  })
}

test "a symbol key adds to the end of its cell, wherever the caret is" {
  play(() => {
    meeting = new_meeting()
    meeting.close()
    tab = worksheet_of(meeting)
    tab.type("Final of 東 east", "uw")
    tab.press_in("Final of 東 east", "home")
    tab.click("Add ŋ to the final")
    expect shown(tab, "東 east") == "|uwŋ||"
  })
}

test "nothing can be pasted until a slow Save is over" {
  play(() => {
    tab = worksheet_of(new_meeting())
    type_row(tab, "東 east", "t|uwŋ|平|")
    tab.set_network(:offline)
    tab.click("Save")
    expect tab.is_disabled("Paste readings")
    tab.set_network(:ok)
    wait(20s)
    expect tab.is_enabled("Paste readings") and tab.is_visible("0 unsaved rows")
  })
}

test "a paste that follows a slow Save stays, and the next Save takes it" {
  play(() => {
    meeting = new_meeting()
    (tab, s1) = (worksheet_of(meeting), meeting.scholars[0])
    type_row(tab, "風 wind", "p|uŋ|平|")
    tab.set_network(:late_reply(8s), only: "/_calls/worksheet/sheet")
    tab.click("Save")
    expect becomes_true(20s, () => tab.is_enabled("Paste readings"))
    paste_lines(tab, ["中→middle→ʈ→juwŋ→平→陟弓切"])
    wait(20s)
    expect meeting.saved_by(s1) == ["風 p uŋ 平"]
    expect shown(tab, "中 middle") == "ʈ|juwŋ|平|陟弓切" and tab.is_visible("1 unsaved row")
    tab.click("Handbook")
    expect tab.browser_messages().join("").contains("Leave without saving your worksheet?")
    tab.click("Save")
    expect meeting.saved_by(s1) == ["風 p uŋ 平", "中 ʈ juwŋ 平 陟弓切"]
  })
}

test "a symbol key that's pressed during a slow Save stays, even in the row that's being saved" {
  play(() => {
    meeting = new_meeting()
    (tab, s1) = (worksheet_of(meeting), meeting.scholars[0])
    type_row(tab, "風 wind", "p|u|平|")
    tab.set_network(:late_reply(5s))
    tab.click("Save")
    for word in ["風 wind", "中 middle"] {
      tab.focus("Final of {word}")
      tab.click("Add ŋ to the final")
    }

    wait(20s)
    expect meeting.saved_by(s1) == ["風 p u 平"] and tab.is_visible("2 unsaved rows")
    expect shown(tab, "風 wind") == "p|uŋ|平|" and shown(tab, "中 middle") == "|ŋ||"
    type_row(tab, "中 middle", "|||")
    tab.click("Save")
    expect marked(tab).is_empty() and meeting.saved_by(s1) == ["風 p uŋ 平"]
  })
}

type Way = keyboard | symbol_key | paste_in_cell | paste_of_lines

// Adds ŋ to the row's final, as soon as the page allows, and returns the cells that should show.
fn add_to_final(tab: BrowserTab, way: Way, word: Str) -> Text {
  var cells = shown(tab, word).split('|').list().map(cell => Text(cell))
  cells[1] += "ŋ"
  tab.focus("Final of {word}")
  tab.press("end")
  match way {
    :keyboard => tab.press("ŋ")
    :symbol_key => tab.click("Add ŋ to the final")
    :paste_in_cell => tab.paste("Final of {word}", "ŋ")
    :paste_of_lines => {
      expect becomes_true(1m, () => tab.is_enabled("Paste readings"))
      paste_lines(tab, ["{word.replace(" ", "→")}→{cells.join("→")}"])
    }
  }

  cells.join("|")
}

type Trouble = late_request | late_reply | lost_reply | late_read_back | no_read_back

fn meet(tab: BrowserTab, trouble: Trouble) {
  read_back = "/_calls/worksheet/sheet"
  match trouble {
    :late_request => tab.set_network(:late_request(5s))
    :late_reply => tab.set_network(:late_reply(5s))
    :lost_reply => tab.set_network(:lost_reply(2))
    :late_read_back => tab.set_network(:late_reply(8s), only: read_back)
    :no_read_back => tab.set_network(:lost_reply(100), only: read_back)
  }
}

test "whatever is entered after Save stays, in any row and on any network, for the next Save" {
  set_time_limit(3m)
  (way, trouble) = (each(Way.all), each(Trouble.all))
  play(() => {
    meeting = new_meeting()
    s1 = meeting.scholars[0]
    enter(s1, meeting.character("同"), "d u 平")
    tab = worksheet_of(meeting)
    type_row(tab, "東 east", "t|u|平|")
    type_row(tab, "弓 bow", "k|u|平|")
    meet(tab, trouble)
    tab.click("Save")
    expect trouble is :no_read_back or tab.is_disabled("Save")

    // One row is being saved, one was saved before, and one is empty.
    words = ["東 east", "同 same", "中 middle"]
    entered = words.map(word => add_to_final(tab, way, word))
    wait(45s)
    expect words.map(word => shown(tab, word)) == entered and tab.is_visible("3 unsaved rows")
    expect meeting.saved_by(s1) == ["東 t u 平", "同 d u 平", "弓 k u 平"]

    tab.set_network(:ok)
    type_row(tab, "中 middle", "ʈ|ŋ|平|")
    tab.click("Save")
    expect meeting.saved_by(s1) == ["東 t uŋ 平", "同 d uŋ 平", "弓 k u 平", "中 ʈ ŋ 平"]
    expect marked(tab).is_empty() and tab.is_visible("0 unsaved rows")
  })
}

test "a row that's put back or emptied during a slow Save stays so, and leaving asks first" {
  play(() => {
    meeting = new_meeting()
    s1 = meeting.scholars[0]
    enter(s1, meeting.character("風"), "p u 平")
    tab = worksheet_of(meeting)
    paste_lines(tab, ["風→wind→f→u→平", "中→middle→ʈ→u→平"])
    meet(tab, :late_reply)
    tab.click("Save")
    tab.type("Initial of 風 wind", "p")
    type_row(tab, "中 middle", "|||")
    tab.click("Handbook")
    wait(20s)
    expect tab.browser_messages().join("").contains("Leave without saving your worksheet?")
    expect shown(tab, "風 wind") == "p|u|平|" and shown(tab, "中 middle") == "|||"
    tab.click("Save")
    expect meeting.saved_by(s1) == ["風 p u 平", "中 ʈ u 平"]
  })
}

test "leaving doesn't ask once a Save is answered, even if it's still being read back" {
  play(() => {
    tab = worksheet_of(new_meeting())
    type_row(tab, "風 wind", "p|u|平|")
    meet(tab, :late_read_back)
    tab.click("Save")
    expect tab.screen().contains("Saved 1 reading.") and tab.is_disabled("Save")
    tab.click("Handbook")
    wait(20s)
    expect tab.address() == "/handbook" and tab.browser_messages().is_empty()
  })
}

test "a row that's entered during a slow Save is still marked for what happened elsewhere" {
  play(() => {
    meeting = new_meeting()
    (tab, s1) = (worksheet_of(meeting), meeting.scholars[0])
    type_row(tab, "東 east", "t|u|平|")
    for glyph in ["同", "弓"] { enter(s1, meeting.character(glyph), "k u 平") }
    for glyph in ["風", "中"] { _ = meeting.editor.send(meeting.taking_out(glyph)) }
    meet(tab, :late_reply)
    tab.click("Save")
    for word in ["弓 bow", "風 wind"] { type_row(tab, word, "p|u|平|") }
    tab.focus("Tone of 中 middle")
    wait(20s)
    expect tab.texts(css(".hanzi")) == ["東", "同", "弓", "風", "空"]
    expect shown(tab, "同 same") == "k|u|平|" and not tab.is_visible("Add 平 to the tone")
    tab.double_click("Save")
    expect marked(tab) == ["弓", "風"] and shown(tab, "風 wind") == "p|u|平|"
    expect tab.texts(css(".elsewhere")) == ["Saving again replaces k u 平"]
  })
}

test "a slow refusal leaves the typing and the focus where they are" {
  play(() => {
    tab = worksheet_of(new_meeting())
    type_row(tab, "風 wind", "p||平|")
    type_row(tab, "中 middle", "ʈ|u|平|")
    tab.set_network(:late_request(5s))
    tab.press_in("Final of 中 middle", "enter")
    entered = add_to_final(tab, :keyboard, "中 middle")
    wait(20s)
    expect marked(tab) == ["風"] and shown(tab, "中 middle") == entered
    expect tab.is_focused("Final of 中 middle")
  })
}

test "a refusal doesn't take the last Save for a change elsewhere, even if it wasn't read back" {
  play(() => {
    meeting = new_meeting()
    tab = worksheet_of(meeting)
    meet(tab, :no_read_back)
    for final in ["u", "u ŋ", "uŋ"] {
      type_row(tab, "風 wind", "p|{final}|平|")
      tab.click("Save")
      wait(45s)
      expect tab.count(css(".elsewhere")) == 0
    }

    expect meeting.saved_by(meeting.scholars[0]) == ["風 p uŋ 平"]
  })
}
