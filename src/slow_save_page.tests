// What a scholar enters in their worksheet while a Save is under way.
import test_tabs { BrowserTab, becomes_true, css }
import server/scenarios { wait }
import ./main { play }
import ./meetings { new_meeting }
import ./scenes { enter }
import ./worksheet_steps { marked, paste_lines, shown, type_row, worksheet_of }

with scenarios, test_tabs

type Trouble = late_request | late_reply | lost_reply | late_read_back | no_read_back

fn meet(tab: BrowserTab, trouble: Trouble) {
  read_back = "/_calls/worksheet/sheet"
  match trouble {
    :late_request => tab.set_network(:late_request(5s))
    :late_reply => tab.set_network(:late_reply(5s))
    :lost_reply => tab.set_network(:lost_reply(2))
    :late_read_back => tab.set_network(:late_reply(8s), only: read_back)
    :no_read_back => tab.set_network(:lost_reply(100), only: read_back)
  }
}

type Way = keyboard | symbol_key | paste_in_cell | paste_of_lines

// Adds ŋ to the row's final, as soon as the page allows, and returns the cells that should show.
fn add_to_final(tab: BrowserTab, way: Way, word: Str) -> Text {
  var cells = shown(tab, word).split('|').list().map(cell => Text(cell))
  cells[1] += "ŋ"
  tab.focus("Final of {word}")
  tab.press("end")
  match way {
    :keyboard => tab.press("ŋ")
    :symbol_key => tab.click("Add ŋ to the final")
    :paste_in_cell => tab.paste("Final of {word}", "ŋ")
    :paste_of_lines => {
      expect becomes_true(1m, () => tab.is_enabled("Paste readings"))
      paste_lines(tab, ["{word.replace(" ", "→")}→{cells.join("→")}"])
    }
  }

  cells.join("|")
}

test "nothing can be pasted until a slow Save is over" {
  play(() => {
    tab = worksheet_of(new_meeting())
    type_row(tab, "東 east", "t|uwŋ|平|")
    tab.set_network(:offline)
    tab.click("Save")
    expect tab.is_disabled("Paste readings")
    tab.set_network(:ok)
    wait(20s)
    expect tab.is_enabled("Paste readings") and tab.is_visible("0 unsaved rows")
  })
}

test "a paste that follows a slow Save stays, and the next Save takes it" {
  play(() => {
    meeting = new_meeting()
    (tab, s1) = (worksheet_of(meeting), meeting.scholars[0])
    type_row(tab, "風 wind", "p|uŋ|平|")
    tab.set_network(:late_reply(8s), only: "/_calls/worksheet/sheet")
    tab.click("Save")
    expect becomes_true(20s, () => tab.is_enabled("Paste readings"))
    paste_lines(tab, ["中→middle→ʈ→juwŋ→平→陟弓切"])
    wait(20s)
    expect meeting.saved_by(s1) == ["風 p uŋ 平"]
    expect shown(tab, "中 middle") == "ʈ|juwŋ|平|陟弓切" and tab.is_visible("1 unsaved row")
    tab.click("Handbook")
    expect tab.browser_messages().join("").contains("Leave without saving your worksheet?")
    tab.click("Save")
    expect meeting.saved_by(s1) == ["風 p uŋ 平", "中 ʈ juwŋ 平 陟弓切"]
  })
}

test "a symbol key that's pressed during a slow Save stays, even in the row that's being saved" {
  play(() => {
    meeting = new_meeting()
    (tab, s1) = (worksheet_of(meeting), meeting.scholars[0])
    type_row(tab, "風 wind", "p|u|平|")
    tab.set_network(:late_reply(5s))
    tab.click("Save")
    for word in ["風 wind", "中 middle"] {
      tab.focus("Final of {word}")
      tab.click("Add ŋ to the final")
    }

    wait(20s)
    expect meeting.saved_by(s1) == ["風 p u 平"] and tab.is_visible("2 unsaved rows")
    expect shown(tab, "風 wind") == "p|uŋ|平|" and shown(tab, "中 middle") == "|ŋ||"
    type_row(tab, "中 middle", "|||")
    tab.click("Save")
    expect marked(tab).is_empty() and meeting.saved_by(s1) == ["風 p uŋ 平"]
  })
}

test "whatever is entered after Save stays, in any row and on any network, for the next Save" {
  set_time_limit(3m)
  (way, trouble) = (each(Way.all), each(Trouble.all))
  play(() => {
    meeting = new_meeting()
    s1 = meeting.scholars[0]
    enter(s1, meeting.character("同"), "d u 平")
    tab = worksheet_of(meeting)
    type_row(tab, "東 east", "t|u|平|")
    type_row(tab, "弓 bow", "k|u|平|")
    meet(tab, trouble)
    tab.click("Save")
    expect trouble is :no_read_back or tab.is_disabled("Save")

    // One row is being saved, one was saved before, and one is empty.
    words = ["東 east", "同 same", "中 middle"]
    entered = words.map(word => add_to_final(tab, way, word))
    wait(45s)
    expect words.map(word => shown(tab, word)) == entered and tab.is_visible("3 unsaved rows")
    expect meeting.saved_by(s1) == ["東 t u 平", "同 d u 平", "弓 k u 平"]

    tab.set_network(:ok)
    type_row(tab, "中 middle", "ʈ|ŋ|平|")
    tab.click("Save")
    expect meeting.saved_by(s1) == ["東 t uŋ 平", "同 d uŋ 平", "弓 k u 平", "中 ʈ ŋ 平"]
    expect marked(tab).is_empty() and tab.is_visible("0 unsaved rows")
  })
}

test "a row that's put back or emptied during a slow Save stays so, and leaving asks first" {
  play(() => {
    meeting = new_meeting()
    s1 = meeting.scholars[0]
    enter(s1, meeting.character("風"), "p u 平")
    tab = worksheet_of(meeting)
    paste_lines(tab, ["風→wind→f→u→平", "中→middle→ʈ→u→平"])
    meet(tab, :late_reply)
    tab.click("Save")
    tab.type("Initial of 風 wind", "p")
    type_row(tab, "中 middle", "|||")
    tab.click("Handbook")
    wait(20s)
    expect tab.browser_messages().join("").contains("Leave without saving your worksheet?")
    expect shown(tab, "風 wind") == "p|u|平|" and shown(tab, "中 middle") == "|||"
    tab.click("Save")
    expect meeting.saved_by(s1) == ["風 p u 平", "中 ʈ u 平"]
  })
}

test "leaving doesn't ask once a Save is answered, even if it's still being read back" {
  play(() => {
    tab = worksheet_of(new_meeting())
    type_row(tab, "風 wind", "p|u|平|")
    meet(tab, :late_read_back)
    tab.click("Save")
    expect tab.screen().contains("Saved 1 reading.") and tab.is_disabled("Save")
    tab.click("Handbook")
    wait(20s)
    expect tab.address() == "/handbook" and tab.browser_messages().is_empty()
  })
}

test "a row that's entered during a slow Save is still marked for what happened elsewhere" {
  play(() => {
    meeting = new_meeting()
    (tab, s1) = (worksheet_of(meeting), meeting.scholars[0])
    type_row(tab, "東 east", "t|u|平|")
    for glyph in ["同", "弓"] { enter(s1, meeting.character(glyph), "k u 平") }
    for glyph in ["風", "中"] { _ = meeting.editor.send(meeting.taking_out(glyph)) }
    meet(tab, :late_reply)
    tab.click("Save")
    for word in ["弓 bow", "風 wind"] { type_row(tab, word, "p|u|平|") }
    tab.focus("Tone of 中 middle")
    wait(20s)
    expect tab.texts(css(".hanzi")) == ["東", "同", "弓", "風", "空"]
    expect shown(tab, "同 same") == "k|u|平|" and not tab.is_visible("Add 平 to the tone")
    tab.double_click("Save")
    expect marked(tab) == ["弓", "風"] and shown(tab, "風 wind") == "p|u|平|"
    expect tab.texts(css(".elsewhere")) == ["Saving again replaces k u 平"]
  })
}

test "a slow refusal leaves the typing and the focus where they are" {
  play(() => {
    tab = worksheet_of(new_meeting())
    type_row(tab, "風 wind", "p||平|")
    type_row(tab, "中 middle", "ʈ|u|平|")
    tab.set_network(:late_request(5s))
    tab.press_in("Final of 中 middle", "enter")
    entered = add_to_final(tab, :keyboard, "中 middle")
    wait(20s)
    expect marked(tab) == ["風"] and shown(tab, "中 middle") == entered
    expect tab.is_focused("Final of 中 middle")
  })
}

test "a refusal doesn't take the last Save for a change elsewhere, even if it wasn't read back" {
  play(() => {
    meeting = new_meeting()
    tab = worksheet_of(meeting)
    meet(tab, :no_read_back)
    for final in ["u", "u ŋ", "uŋ"] {
      type_row(tab, "風 wind", "p|{final}|平|")
      tab.click("Save")
      wait(45s)
      expect tab.count(css(".elsewhere")) == 0
    }

    expect meeting.saved_by(meeting.scholars[0]) == ["風 p uŋ 平"]
  })
}
