// A slip in a dialog doesn't lose what's entered, or publish anything.
import test_tabs { css }
import server/scenarios { wait }
import ./main { play }
import ./meetings { agreed_meeting }
import ./scenes { paradox, study }

with scenarios, test_tabs

test "a stray Escape doesn't lose the editor's reason" {
  play(() => {
    group = study(paradox)
    tab = group.editors_tab()
    tab.click("Publish an edition")
    tab.click(css("[value=whole]"))
    tab.type("Your reason", "The fanqie decides it.")
    tab.press("escape")
    tab.click("Keep writing")
    tab.click("Publish")
    expect group.editions().map(edition => edition.reason) == ["The fanqie decides it."]
  })
}

test "a stray Escape doesn't lose a choice, even if nothing was typed" {
  play(() => {
    tab = study(paradox).editors_tab()
    tab.click("Publish an edition")
    tab.click(css("[value=whole]"))
    tab.press("escape")
    tab.click("Discard it")
    for (address, opener) in [("/", "Add a character"), ("/rounds", "Open a round")] {
      tab.visit(address)
      tab.click(opener)
      tab.type("Period to reconstruct", "Old Chinese")
      tab.press("escape")
      tab.click("Discard it")
    }
  })
}

test "each dialog asks before it's dismissed, just if something was typed in it" {
  play(() => {
    group = study(["k ang 平"])
    tab = group.editors_tab()
    for (address, opener, field) in [
      (Text("/"), "Add a character", "Meaning"),
      (group.address(), "Edit sources", "Sources"),
      (group.address(), "Publish an edition", "A comment, if you like"),
    ] {
      tab.visit(address)
      tab.click(opener)
      tab.press("escape")
      expect not tab.is_visible("Cancel")

      tab.click(opener)
      tab.type(field, "古郎切")
      for _ in 0..2 {
        tab.press("escape")
        tab.click("Keep writing")
        expect tab.value(field) == "古郎切"
      }

      tab.press("escape")
      tab.click("Discard it")
      expect not tab.is_visible("Cancel")
    }
  })
}

test "in either way of publishing, no key makes an edition unless it presses Publish" {
  set_time_limit(2m)
  play(() => {
    meeting = agreed_meeting()
    (address, opener, expected) = each(
      (meeting.address(), "Publish together", "東同弓"),
      ("/characters/{meeting.character("東")}", "Publish an edition", "東"),
    )
    tab = meeting.editor.open_tab(address)
    tab.press_in(opener, "enter")
    expect not tab.is_focused("Publish")

    // This visits whatever controls there are. The second Space puts a tick back.
    for _ in 0..10 {
      if tab.is_focused("Cancel") { break }
      for key in ["enter", "shift+enter", "ctrl+enter", "alt+enter", "space", "space", "down"] {
        wait(1s)  // A quicker key would be dropped as half of a double press.
        tab.press(key)
        expect meeting.published() == ""
      }

      tab.press("tab")
    }

    tab.press("tab")
    expect tab.is_focused("Publish")
    tab.press(each("enter", "space"))
    expect meeting.published() == expected
  })
}
