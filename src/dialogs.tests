// What's typed in a dialog isn't lost by accident.
import test_tabs { css }
import server/scenarios
import ./main { play }
import ./scenes { paradox, study }

with scenarios, test_tabs

test "a stray Escape doesn't lose the editor's reason" {
  play(() => {
    group = study(paradox)
    tab = group.editors_tab()
    tab.click("Publish an edition")
    tab.click(css("[value=whole]"))
    tab.type("Your reason", "The fanqie decides it.")
    tab.press("escape")
    tab.click("Keep writing")
    tab.click("Publish")
    expect group.editions().map(edition => edition.reason) == ["The fanqie decides it."]
  })
}
