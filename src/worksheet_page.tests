// Filling in a worksheet and saving it. slow_save_page.tests has what happens meanwhile.
import test_tabs { css }
import server/scenarios { wait }
import ./characters
import ./main { play }
import ./meetings { meeting_with_stray, new_meeting, open_round }
import ./scenes { enter, withdraw }
import ./worksheet_steps { marked, paste_lines, shown, type_row, worksheet_of }

with scenarios, test_tabs

test "a paste fills rows without saving, and one bad row or line stops all the others" {
  play(() => {
    meeting = new_meeting()
    (tab, s1) = (worksheet_of(meeting), meeting.scholars[0])
    paste_lines(tab, ["同→same→d→-uwŋ→平", "東→east→t →uwŋ→平→德紅切"])
    expect tab.is_visible("2 unsaved rows") and meeting.saved_by(s1).is_empty()
    tab.click("Save")
    expect tab.is_visible("Nothing was saved. Check 1 marked row.")
    expect marked(tab) == ["東"] and meeting.saved_by(s1).is_empty()
    expect shown(tab, "東 east") == "t |uwŋ|平|德紅切" and tab.is_focused("Initial of 東 east")

    tab.type("Initial of 東 east", "t")
    tab.click("Save")
    expect meeting.saved_by(s1) == ["東 t uwŋ 平 德紅切", "同 d -uwŋ 平"]
    expect marked(tab).is_empty() and tab.is_visible("0 unsaved rows")
    expect shown(tab, "同 same") == "d|-uwŋ|平|"

    paste_lines(tab, ["弓→bow→k→juwŋ→平", "江→river→k→æwŋ→平"])
    expect tab.texts(css(".field-error")) == ["Line 2: Its word has no row in this round."]
    tab.click("Cancel")
    expect shown(tab, "弓 bow") == "|||"
  })
}

test "a line with no evidence cell keeps its row's evidence, and an empty cell clears it" {
  play(() => {
    meeting = new_meeting()
    s1 = meeting.scholars[0]
    for glyph in ["東", "同"] { enter(s1, meeting.character(glyph), "t uŋ 平", "廣韻\n切韻") }
    tab = worksheet_of(meeting)
    paste_lines(tab, ["東→east→t→uwŋ→平", "同→same→d→uwŋ→平→"])
    tab.click("Save")
    expect meeting.saved_by(s1) == ["東 t uwŋ 平 廣韻\n切韻", "同 d uwŋ 平"]
  })
}

test "a row that was changed on another device stops the save, and a cleared row withdraws nothing" {
  set_time_limit(2m)
  play(() => {
    meeting = new_meeting()
    (s1, bow) = (meeting.scholars[0], meeting.character("弓"))
    enter(s1, meeting.character("同"), "d -uwŋ 平")
    enter(s1, bow, "k juwŋ 平")
    meeting.close()
    tab = worksheet_of(meeting)
    enter(s1, bow, "k iuŋ 平", "居戎切")
    wait(each(0s, 15s))  // The page may or may not have heard of it.
    tab.type("Initial of 弓 bow", "g")
    type_row(tab, "風 wind", "p|juwŋ|平|")
    tab.click("Save")
    expect marked(tab) == ["弓"] and meeting.saved_by(s1) == ["同 d -uwŋ 平", "弓 k iuŋ 平 居戎切"]
    expect shown(tab, "弓 bow") == "g|juwŋ|平|" and shown(tab, "風 wind") == "p|juwŋ|平|"
    expect tab.texts(css(".elsewhere")) == ["Saving again replaces k iuŋ 平 居戎切"]

    fresh = worksheet_of(meeting)
    type_row(fresh, "同 same", "|||")
    type_row(fresh, "風 wind", "p|juwŋ|平|")
    fresh.click("Save")
    expect meeting.saved_by(s1) == ["同 d -uwŋ 平", "弓 k iuŋ 平 居戎切", "風 p juwŋ 平"]
    expect shown(fresh, "同 same") == "d|-uwŋ|平|"
  })
}

test "a second Save replaces only the change that the scholar was shown" {
  play(() => {
    meeting = new_meeting()
    (tab, s1, bow) = (worksheet_of(meeting), meeting.scholars[0], meeting.character("弓"))
    type_row(tab, "弓 bow", "g|iuŋ|去|")
    enter(s1, bow, "k juwŋ 平")
    tab.click("Save")
    withdraw(s1, bow, "k juwŋ 平")
    wait(15s)
    tab.click("Save")
    expect tab.is_visible("You withdrew it. Saving again enters it.")
    expect meeting.saved_by(s1).is_empty()
    tab.click("Save")
    expect meeting.saved_by(s1) == ["弓 g iuŋ 去"]
  })
}

test "a row with several problems is told just the first" {
  play(() => {
    meeting = new_meeting()
    (tab, s1, too_long) = (worksheet_of(meeting), meeting.scholars[0], "證".repeat(601))
    paste_lines(tab, ["東→east→t→→→{too_long}", "同→same→d→uwŋ→→{too_long}", "弓→bow→k→→平"])
    enter(s1, meeting.character("弓"), "k juwŋ 平")
    bad_final = "The final needs 1 to 24 characters, with no spaces. Write ∅ if there's none."
    bad_tone = "The tone needs 1 to 24 characters, with no spaces. Write ∅ if there's none."
    for bows_problem in ["This was changed elsewhere meanwhile.", bad_final] {
      tab.click("Save")
      expect marked(tab) == ["東", "同", "弓"]
      expect tab.texts(css(".problem")) == [bad_final, bad_tone, bows_problem]
      expect tab.texts(css("tr:has(.elsewhere) :is(.hanzi, .elsewhere)"))
        == ["弓", "Saving again replaces k juwŋ 平"]
      expect meeting.saved_by(s1) == ["弓 k juwŋ 平"]
    }
  })
}

test "a row whose character was removed is marked, and keeps what's typed" {
  play(() => {
    meeting = new_meeting()
    tab = worksheet_of(meeting)
    paste_lines(tab, ["東→east→t→uwŋ→平", "同→same→d→uwŋ→平"])
    meeting.editor.send(Server.characters.remove(meeting.character("東")))
    wait(15s)
    tab.click("Save")
    expect marked(tab) == ["東"] and shown(tab, "東 east") == "t|uwŋ|平|"
    type_row(tab, "東 east", "|||")
    tab.click("Save")
    expect meeting.saved_by(meeting.scholars[0]) == ["同 d uwŋ 平"]
    expect tab.texts(css(".hanzi")) == ["同", "弓", "風", "中", "空"]
  })
}

test "a row whose character was taken out is marked, even once it's in another round" {
  play(() => {
    meeting = meeting_with_stray()
    s3 = meeting.scholars[2]
    tab = s3.open_tab("{meeting.address()}/worksheet")
    _ = meeting.editor.send(meeting.taking_out("江"))
    if each(false, true) { _ = open_round(meeting.editor, ["江→river"]) }
    wait(each(0s, 15s))  // The page may or may not have heard of it.
    type_row(tab, "江 river", "k|æwŋ|平|")
    type_row(tab, "弓 bow", "k|juwŋ|平|")
    tab.click("Save")
    expect marked(tab) == ["江"] and meeting.saved_by(s3).is_empty()
    expect shown(tab, "江 river") == "k|æwŋ|平|" and shown(tab, "弓 bow") == "k|juwŋ|平|"

    type_row(tab, "江 river", "|||")
    tab.click("Save")
    expect meeting.saved_by(s3) == ["弓 k juwŋ 平"]
    expect s3.send(Server.characters.one(meeting.character("江"))).own is none
    expect tab.texts(css(".hanzi")) == ["東", "同", "弓", "風"]
  })
}

test "a worksheet keeps what's typed when its round is emptied" {
  play(() => {
    lone = new_meeting().another(["江→river"])
    tab = worksheet_of(lone)
    paste_lines(tab, ["江→river→k→æwŋ→平→古雙切"])
    _ = lone.editor.send(lone.taking_out("江"))
    wait(each(0s, 15s))
    tab.click("Save")
    expect marked(tab) == ["江"] and shown(tab, "江 river") == "k|æwŋ|平|古雙切"

    type_row(tab, "江 river", "|||")
    tab.click("Save")
    expect tab.texts(css("h1")) == ["There's no such round."]
    tab.reload()
    expect tab.texts(css("h1")) == ["There's no such round."]
  })
}

test "leaving asks first, just while there are unsaved rows, and a lost reply does no harm" {
  play(() => {
    meeting = new_meeting()
    tab = worksheet_of(meeting)
    paste_lines(tab, ["東→east→t→uwŋ→平"])
    tab.click("Handbook")
    expect tab.browser_messages().join("").contains("Leave without saving your worksheet?")
    expect shown(tab, "東 east") == "t|uwŋ|平|"
    tab.set_network(:lost_reply(1))
    tab.click("Save")
    wait(45s)
    tab.click("Handbook")
    expect tab.address() == "/handbook" and meeting.saved_by(meeting.scholars[0]) == ["東 t uwŋ 平"]
  })
}

test "on a phone, every field fits the screen, and there are keys for the symbols" {
  play(() => {
    meeting = new_meeting()
    tab = worksheet_of(meeting)
    tab.resize(360, 740)
    save = tab.bounding_box("Save")
    expect save.y + save.height <= tab.bounding_box(css("nav")).y
    type_row(tab, "中 middle", "|iu|平|陟弓切")
    for (label, key) in [("Initial", "Add ʈ to the initial"), ("Final", "Add ŋ to the final")] {
      tab.focus("{label} of 中 middle")
      tab.click(key)
    }

    boxes = tab.bounding_boxes(css("td input, td textarea"))
    expect boxes.size == 24 and boxes.all(box => box.width >= 60.0 and box.x + box.width <= 360.0)
    tab.click("Save")
    expect meeting.saved_by(meeting.scholars[0]) == ["中 ʈ iuŋ 平 陟弓切"]
  })
}

test "a symbol key adds to the end of its cell, wherever the caret is" {
  play(() => {
    meeting = new_meeting()
    meeting.close()
    tab = worksheet_of(meeting)
    tab.type("Final of 東 east", "uw")
    tab.press_in("Final of 東 east", "home")
    tab.click("Add ŋ to the final")
    expect shown(tab, "東 east") == "|uwŋ||"
  })
}
