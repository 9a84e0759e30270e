// What's typed in a dialog isn't lost by accident.
import test_tabs { css }
import server/scenarios
import ./main { play }
import ./scenes { paradox, study }

with scenarios, test_tabs

test "a stray Escape doesn't lose the editor's reason" {
  play(() => {
    group = study(paradox)
    tab = group.editors_tab()
    tab.click("Publish an edition")
    tab.click(css("[value=whole]"))
    tab.type("Your reason", "The fanqie decides it.")
    tab.press("escape")
    tab.click("Keep writing")
    tab.click("Publish")
    expect group.editions().map(edition => edition.reason) == ["The fanqie decides it."]
  })
}

test "each dialog asks before it's dismissed, just if something was typed in it" {
  play(() => {
    group = study(["k ang 平"])
    tab = group.editors_tab()
    for (address, opener, field) in [
      (Text("/"), "Add a character", "Meaning"),
      (group.address(), "Edit sources", "Sources"),
      (group.address(), "Publish an edition", "A comment, if you like"),
    ] {
      tab.visit(address)
      tab.click(opener)
      tab.press("escape")
      expect not tab.is_visible("Cancel")

      tab.click(opener)
      tab.type(field, "古郎切")
      for _ in 0..2 {
        tab.press("escape")
        tab.click("Keep writing")
        expect tab.value(field) == "古郎切"
      }

      tab.press("escape")
      tab.click("Discard it")
      expect not tab.is_visible("Cancel")
    }
  })
}
