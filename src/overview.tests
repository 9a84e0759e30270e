import test_tabs { BrowserTab, css }
import server/scenarios
import ./account { joined }
import ./main { play }
import ./scenes { busy_group }

with scenarios, test_tabs

fn shelved(tab: BrowserTab, label: Str) -> List<Text> {
  tab.click(label)
  tab.texts(css(".meaning"))
}

test "the list says where each character stands" {
  play(() => {
    tab = busy_group().editor.open_tab("/")
    expect tab.texts(css(".meaning")) == ["moon", "wind", "horse", "east", "ridge"]
    expect tab.texts(css(".reading-count")) == ["0", "3", "2", "2", "5"]
    expect tab.texts(css(".verdict")) == ["None yet", "Tied", "Tied", "Agree", "Differ"]
    expect tab.texts(css(".publication")) == [
      "Under study",
      "Under study",
      "Unresolved",
      "t ung 平 Entered by 1 of 1 scholar Changed since",
      "g ang 平 Assembled: no scholar entered this reading 4 minority readings",
    ]
  })
}

test "each tab has the characters that it counts, and the search finds a written form" {
  play(() => {
    tab = busy_group().editor.open_tab("/")
    expect shelved(tab, "Waiting for you 2") == ["wind", "east"]
    expect shelved(tab, "Counts differ 1") == ["ridge"]
    expect shelved(tab, "Nobody proposed 2") == ["wind", "ridge"]
    expect shelved(tab, "Tied 2") == ["wind", "horse"]
    tab.visit("/?search=馬")
    expect tab.texts(css(".meaning")) == ["horse"]
  })
}

test "a scholar is waited for where they have no reading" {
  play(() => {
    tab = busy_group().scholars[2].open_tab("/")
    expect shelved(tab, "Waiting for you 3") == ["moon", "horse", "east"]
  })
}

test "a member's list has counts only for what's published" {
  play(() => {
    _ = busy_group()
    tab = joined("mei").open_tab("/")
    expect tab.texts(css("[role=tab]"))
      == ["All 5", "Counts differ 1", "Nobody proposed 1", "Tied 1"]
    expect tab.texts(css(".reading-count")) == ["2", "2", "5"]
  })
}
