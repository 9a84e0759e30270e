// The search boxes of Characters and Rounds.
import test_tabs { BrowserTab, css }
import server/scenarios { wait }
import ./account { joined }
import ./main { play }
import ./scenes { add_character }

with scenarios, test_tabs

// The rows that are found, as in "東 east".
fn found(tab: BrowserTab, search: Str) -> List<Text> {
  tab.type("Search", search)
  wait(1s)
  expect tab.value("Search") == search
  tab.texts(css(".row-link"))
}

test "a character is found by its other forms, and is shown as it was saved" {
  play(() => {
    ed = joined("ed", :editor)
    _ = add_character(ed, "\u{f914}", "joy")
    _ = add_character(ed, "\u{5140}", "high")
    _ = add_character(ed, "葛", "vine")
    _ = add_character(ed, "乐", "music")
    tab = ed.open_tab("/")
    for search in ["\u{6a02}", "\u{f914}"] { expect found(tab, search) == ["\u{f914} joy"] }
    expect found(tab, "\u{fa0c}") == ["\u{5140} high"]
    expect found(tab, "葛\u{e0100}") == ["葛 vine"]
    expect found(tab, "乐") == ["乐 music"]
  })
}
