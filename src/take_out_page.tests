import test_tabs { BrowserTab, css }
import server/scenarios { wait }
import ./account { signed_in }
import ./main { play }
import ./meetings { meeting_with_stray }

with scenarios, test_tabs

fn take_out(tab: BrowserTab, word: Str) {
  tab.click("Take out {word}")
  tab.click("Take it out")
}

test "Take out asks first, and the character leaves the round but not the list" {
  play(() => {
    meeting = meeting_with_stray()
    tab = meeting.editor.open_tab(meeting.address())
    tab.click("Take out 江 river")
    expect tab.is_visible("Take 江 “river” out of 東韻?")
    tab.click("Cancel")
    expect meeting.glyphs() == "東江同弓風"

    take_out(tab, "江 river")
    expect tab.texts(css(".hanzi")) == ["東", "同", "弓", "風"]
    expect tab.texts(css(".progress li")) == ["s1 2 of 4", "s2 1 of 4", "s3 0 of 4"]
    tab.click("Characters")
    expect tab.count(css(".hanzi")) == 5
    tab.click(css("a", text: "江 river"))
    expect tab.is_visible("廣韻 古雙切") and not tab.is_visible("東韻")
  })
}

test "an open round and an agenda have the button on each row, but not for a scholar" {
  play(() => {
    meeting = meeting_with_stray()
    if each(false, true) { meeting.close() }
    for (viewer, count) in [(signed_in("admin"), 5), (meeting.scholars[0], 0)] {
      tab = viewer.open_tab(meeting.address())
      expect tab.count(css(".hanzi")) == 5 and tab.count(css("button", text: "Take out")) == count
    }
  })
}

test "the editor is told why a character with a sealed reading stays, and takes it out of the agenda" {
  play(() => {
    meeting = meeting_with_stray()
    tab = meeting.editor.open_tab(meeting.address())
    take_out(tab, "同 same")
    expect tab.screen().contains("同 “same” has a sealed reading")
      and meeting.glyphs() == "東江同弓風"
    expect not tab.received_text().contains("uwŋ")
    tab.click("Cancel")
    tab.click("Close the round")
    tab.click("Close it")
    take_out(tab, "同 same")
    expect tab.texts(css(".hanzi")) == ["東", "江", "弓", "風"]
  })
}

test "an outdated screen is told that the character has left, and an emptied round gives way to the list" {
  play(() => {
    meeting = meeting_with_stray()
    outdated = signed_in("admin").open_tab(meeting.address())
    outdated.click("Take out 江 river")
    _ = meeting.editor.send(meeting.taking_out("江"))
    later = meeting.another(["江→river"])
    wait(each(0s, 15s))  // The page may or may not have heard of it.
    outdated.click("Take it out")
    expect outdated.screen().contains("That character has already left this round.")
    expect outdated.texts(css(".hanzi")) == ["東", "同", "弓", "風"] and later.glyphs() == "江"

    tab = meeting.editor.open_tab(later.address())
    take_out(tab, "江 river")
    expect tab.address() == "/rounds"
    expect tab.texts(css("td")) == ["東韻", "Middle Chinese", "4", "Open and sealed"]
  })
}

test "an outdated screen is told that the character has left, even if its round went with it" {
  play(() => {
    meeting = meeting_with_stray()
    lone = meeting.another(["光→light"])
    tab = signed_in("admin").open_tab(lone.address())
    tab.click("Take out 光 light")
    _ = meeting.editor.send(lone.taking_out("光"))
    tab.click("Take it out")
    expect tab.screen().contains("That character has already left this round.")
  })
}

test "after a lost reply, the editor who emptied a round still lands on the list, with no complaint" {
  play(() => {
    lone = meeting_with_stray().another(["光→light"])
    tab = lone.editor.open_tab(lone.address())
    tab.set_network(:lost_reply(1))
    take_out(tab, "光 light")
    wait(45s)
    expect tab.address() == "/rounds" and not tab.screen().contains("already left")
  })
}
