// These read the counts back from the page, and compare them with answers worked out by hand.
import test_tabs { css }
import server/scenarios
import ./account { joined }
import ./main { play }
import ./scenes { enter, paradox, study }

with scenarios, test_tabs

test "the editor sees both results, and every vote behind them" {
  play(() => {
    tab = study(paradox).editors_tab()
    expect tab.is_visible("The two counts differ")
    expect tab.texts(css(".count .outcome")) == [
      "k ang 平 Entered by 2 of 5 scholars",
      "g ang 平 Assembled: no scholar entered this reading",
    ]
    expect tab.texts(css(".by-whole li"))
      == ["k ang 平 2", "g ang 上 1", "g eng 平 1", "g ong 去 1"]
    expect tab.texts(css(".by-parts li"))
      == ["g 3", "k 2", "ang 3", "eng 1", "ong 1", "平 3", "上 1", "去 1"]
    expect tab.texts(css(".won")) == ["k ang 平 2", "g 3", "ang 3", "平 3"]
    expect tab.attribute(css(".by-whole .won .share"), "style")?.contains("width: 40%") == true
  })
}

test "each scholar has a row, in which only the winning parts are colored" {
  play(() => {
    tab = study(paradox).editors_tab()
    expect tab.texts(css("tbody tr > :first-child")).filter(name => name != "")
      == ["ann", "bo", "cy", "di", "eve"]
    expect tab.texts(css("tbody .piece")).join(" ") == paradox.join(" ")
    expect tab.texts(css("tbody .uncolored")) == ["k", "k", "上", "eng", "ong", "去"]
  })
}

test "a tie on all three parts names each of them" {
  play(() => {
    expect study(["k juwŋ 平", "g iuŋ 去"]).editors_tab().texts(css(".by-parts .outcome"))
      == ["Unresolved Tied on the initial, the final and the tone"]
  })
}

test "a tie is shown as unresolved, until a scholar changes their mind" {
  play(() => {
    group = study(["k ang 平", "g ang 上"])
    tab = group.editors_tab()
    expect tab.is_visible("A tie stays unresolved") and tab.texts(css(".won")) == ["ang 2"]
    expect tab.texts(css(".count .outcome"))
      == ["Unresolved The leading readings are tied", "Unresolved Tied on the initial and tone"]
    enter(group.scholars[1], group.id, "k ang 平")
    expect test_tabs.becomes_true(15s, () => tab.is_visible("The two counts agree"))
  })
}

test "there's no count without readings, or for a member before publication" {
  play(() => {
    group = study([])
    expect group.editors_tab().is_visible("No readings yet")
    enter(joined("ann", :scholar), group.id, "k ang 平")
    tab = joined("mei").open_tab(group.address())
    expect tab.is_visible("Still under study") and tab.count(css(".piece")) == 0
  })
}

test "spellings that look alike are pointed out, and still counted apart" {
  play(() => {
    tab = study(["kh ang 平", "kʰ ang 平", "g ang 平"]).editors_tab()
    expect tab.texts(css(".alert")) == [
      "The initials “kh” (ann) and “kʰ” (bo) look alike, but are different text, so they're counted apart.",
    ]
    expect tab.texts(css(".by-parts li")) == ["kh 1", "kʰ 1", "g 1", "ang 3", "平 3"]
  })
}

test "a phone's curly apostrophe is pointed out beside a straight one" {
  play(() => {
    tab = study(["k' ang 平", "k’ ang 平"]).editors_tab()
    expect tab.texts(css(".alert")) == [
      "The initials “k'” (ann) and “k’” (bo) look alike, but are different text, so they're counted apart.",
    ]
  })
}

test "a visitor who follows a link sees a made-up vote, and not the group's" {
  play(() => {
    tab = test_tabs.open_tab(study(["ts ung 平"]).address())
    expect tab.texts(css(".count .outcome"))
      == ["k ɑŋ A Entered by 2 of 5 scholars", "g ɑŋ A Assembled: no scholar entered this reading"]
    expect tab.is_visible("Sign in") and not tab.screen().contains("ridge")
  })
}
