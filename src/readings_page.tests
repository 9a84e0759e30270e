import test_tabs { css }
import server/scenarios { wait }
import ./account { joined }
import ./main { play }
import ./scenes { enter, spellings, study, type_reading }

with scenarios, test_tabs

test "a scholar enters a reading, changes it and withdraws it" {
  play(() => {
    group = study([])
    tab = joined("ann", :scholar).open_tab(group.address())
    type_reading(tab, "k", "ang", "平")
    tab.type("Your evidence", "古郎切")
    tab.click("Save my reading")
    expect tab.texts(css(".own-reading .syllable")) == ["k ang 平"] and tab.is_visible("古郎切")

    tab.click("Change")
    tab.type("Initial 聲母", "kʰ")
    tab.click("Save my reading")
    expect tab.texts(css(".by-whole li")) == ["kʰ ang 平 1"]

    tab.click("Withdraw")
    tab.click("Withdraw it")
    expect tab.is_visible("No readings yet") and tab.value("Initial 聲母") == ""
  })
}

test "a part with a stray space is explained, and what was typed stays" {
  play(() => {
    group = study([])
    tab = joined("ann", :scholar).open_tab(group.address())
    type_reading(tab, "k", "ang ", "平")
    tab.click("Save my reading")
    expect tab.is_visible("Enter 1 to 24 characters, with no spaces. Write ∅ if there's none.")
    expect tab.value("Final 韻母") == "ang " and spellings(group.editor, group.id).is_empty()
  })
}

test "a scholar picks a colleague's spelling, and types symbols with the keys" {
  play(() => {
    group = study(["tɕʰ ang 平"])
    tab = joined("bo", :scholar).open_tab(group.address())
    tab.type("Initial 聲母", "t")
    tab.click("tɕʰ (1 vote)")
    tab.type("Final 韻母", "j")
    tab.click("Add ɑ to the final")
    tab.click("Add ŋ to the final")
    tab.press_in("Add 平 to the tone", "arrowright")
    tab.press("enter")
    tab.click("Save my reading")
    expect spellings(group.editor, group.id) == ["ann: tɕʰ ang 平", "bo: tɕʰ jɑŋ 上"]
  })
}

test "a reading is saved once, whatever the network does" {
  set_time_limit(3m)
  play(() => {
    group = study([])
    tab = joined("ann", :scholar).open_tab(group.address())
    type_reading(tab, "k", "ang", "平")
    tab.set_network(each(:lost_request(1), :lost_reply(1), :repeat(5s)))
    tab.click("Save my reading")
    wait(45s)
    expect tab.texts(css(".by-whole li")) == ["k ang 平 1"] and tab.is_visible("Change")
  })
}

test "during a slow save the symbol keys are shown as disabled, and any typing is quoted" {
  play(() => {
    tab = joined("ann", :scholar).open_tab(study([]).address())
    type_reading(tab, "p", "u", "平")
    tab.set_network(:late_reply(5s))
    tab.click("Save my reading")
    expect tab.count(css(".keys button")) > 0 and tab.count(css(".keys button:enabled")) == 0
    tab.press_in("Final 韻母", "x")
    wait(20s)
    expect tab.texts(css(".own-reading .syllable")) == ["p u 平"] and tab.screen().contains("“x”")
    tab.click("Change")
    tab.click("Add ŋ to the final")
    expect tab.value("Final 韻母") == "uŋ"
  })
}

test "a change from another device isn't overwritten without asking" {
  play(() => {
    group = study(["k ang 平"])
    tab = group.scholars[0].open_tab(group.address())
    tab.click("Change")
    tab.type("Initial 聲母", "h")
    enter(group.scholars[0], group.id, "g ang 平")
    tab.click("Save my reading")
    expect spellings(group.editor, group.id) == ["ann: g ang 平"]
    tab.click("Keep mine")
    tab.click("Save my reading")
    expect spellings(group.editor, group.id) == ["ann: h ang 平"]
  })
}

test "the editor is offered no way to vote, or to remove a character that has a reading" {
  play(() => {
    tab = study(["k ang 平"]).editors_tab()
    expect not tab.is_visible("Your reading") and not tab.is_visible("Remove")
  })
}

test "a colleague's reading that arrives meanwhile doesn't disturb what's being typed" {
  play(() => {
    group = study([])
    tab = joined("ann", :scholar).open_tab(group.address())
    type_reading(tab, "k", "ang", "平")
    enter(joined("bo", :scholar), group.id, "g ang 平")
    wait(15s)
    tab.click("Save my reading")
    expect spellings(group.editor, group.id) == ["ann: k ang 平", "bo: g ang 平"]
  })
}
