import test_tabs { css }
import server/scenarios
import ./account { joined, signed_in }
import ./main { play }
import ./meetings { east_rhymes, new_meeting, pasted, prepared_meeting }
import ./people
import ./rounds
import ./scenes { enter }

with scenarios, test_tabs

test "the editor mends the lines that are named, and opens a round" {
  play(() => {
    tab = joined("ed", :editor).open_tab("/")
    tab.click("Rounds")
    expect tab.is_visible("There are no rounds yet. An editor opens them.")
    tab.click("Open a round")
    tab.type("Title", "東韻")
    tab.paste("Its characters, up to 200", pasted(["", "東→east", "東西→things", "東→East"]))
    tab.click("Open")
    expect tab.texts(css(".field-error"))
      == ["Line 3: Its first cell isn't one Chinese character. Line 4: It repeats line 2."]
    tab.type("Its characters, up to 200", "")
    tab.paste("Its characters, up to 200", pasted(east_rhymes))
    tab.click("Open")
    expect tab.texts(css(".hanzi")) == ["東", "同", "弓", "風", "中", "空"]
    tab.click("Rounds")
    expect tab.texts(css("td")) == ["東韻", "Middle Chinese", "6", "Open and sealed"]
  })
}

test "a round shows each scholar's progress, and names the unfinished before it's closed" {
  play(() => {
    meeting = prepared_meeting()
    tab = meeting.editor.open_tab(meeting.address())
    expect tab.texts(css(".progress li"))
      == ["s1 5 of 6", "s2 4 of 6", "s3 3 of 6", "s4 2 of 6", "s5 2 of 6"]
    expect tab.texts(css(".turnout"))[1..4] == ["s1", "s1 and s2", "Nobody yet"]
    tab.click("Close the round")
    expect tab.has_text(css("dialog"), "s1, s2, s3, s4, and s5 haven't finished.")
    tab.click("Cancel")
    expect tab.has_text(css("main"), "sealed") and not tab.received_text().contains("uwŋ")

    enter(meeting.scholars[0], meeting.character("風"), "p juwŋ 平")
    tab.click("Close the round")
    expect tab.texts(css("dialog p"))[0].starts_with("s2, s3, s4, and s5 haven't finished.")
    tab.click("Close it")
    expect not tab.has_text(css("main"), "sealed") and not tab.is_visible("Close the round")
  })
}

test "a disabled scholar isn't waited for, and their reading still counts" {
  play(() => {
    meeting = new_meeting(scholar_count: 2)
    s2 = meeting.scholars[1]
    enter(s2, meeting.character("東"), "t uwŋ 平")
    signed_in("admin").send(Server.people.set_disabled(s2.send(Server.account.me()).id, true))
    tab = meeting.editor.open_tab(meeting.address())
    expect tab.texts(css(".progress li")) == ["s1 0 of 6"]
    expect tab.texts(css("tr:first-child :is(.hanzi, .turnout)")) == ["東", "s2"]
    tab.click("Close the round")
    expect tab.texts(css("dialog p"))
      == ["s1 hasn't finished. Scholars and editors will see all of its readings."]
    tab.click("Close it")
    expect tab.texts(css("tr:first-child :is(.hanzi, .counted-whole)"))
      == ["東", "t uwŋ 平 Entered by 1 of 1 scholar"]
  })
}

test "the newest round comes first, and Standing sorts the open ones before the closed" {
  play(() => {
    first = new_meeting()
    second = first.another(["江→river"], title: "江韻")
    _ = first.another(["唐→Tang"], title: "唐韻")
    second.close()
    tab = first.editor.open_tab("/rounds")
    expect tab.texts(css(".row-link")) == ["唐韻", "江韻", "東韻"]
    tab.click("Standing")
    expect tab.texts(css(".row-link")) == ["唐韻", "東韻", "江韻"]
    tab.click("Standing")
    expect tab.texts(css(".row-link")) == ["江韻", "唐韻", "東韻"]
  })
}

test "a scholar isn't offered opening or closing, and a member doesn't see rounds" {
  play(() => {
    meeting = new_meeting()
    scholars_tab = meeting.scholars[0].open_tab("/rounds")
    expect not scholars_tab.is_visible("Open a round")
    scholars_tab.click("東韻")
    expect scholars_tab.is_visible("Progress") and not scholars_tab.is_visible("Close the round")

    tab = joined("mei").open_tab("/characters/{meeting.character("東")}")
    expect tab.is_visible("Still under study") and not tab.is_visible("Rounds")
    for address in [meeting.address(), "/rounds"] {
      tab.visit(address)
      expect tab.is_visible("Only scholars and editors can see that.")
    }

    expect not tab.received_text().contains("東韻")
  })
}

test "the screens take a round of 200 from its paste to its editions" {
  set_time_limit(10m)
  play(() => {
    (ed, s1) = (joined("ed", :editor), joined("s1", :scholar))
    words = List.filled_by(200, i => "東\tsense {i}")
    id = ed.send(Server.rounds.open("東韻", :middle_chinese, words.join("\n")))
    worksheet = s1.open_tab("/rounds/{id}/worksheet")
    for (initial, marked_count) in [("t ", 200), ("t", 0)] {
      worksheet.click("Paste readings")
      lines = words.map(word => "{word}\t{initial}\tuŋ\t平\t{"證".repeat(600)}")
      worksheet.paste("Your lines", lines.join("\r\n"))
      worksheet.click("Fill the rows")
      worksheet.click("Save")
      expect worksheet.count(css(".problem")) == marked_count
    }

    worksheet.close()
    tab = ed.open_tab("/rounds/{id}")
    expect tab.count(css(".turnout")) == 200
    tab.click("Close the round")
    expect tab.has_text(css("dialog"), "Every scholar has finished.")
    tab.click("Close it")
    tab.click("Publish together")
    tab.click("Publish")
    expect tab.count(css(".publication", text: "Published")) == 200
  })
}
