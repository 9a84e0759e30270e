// What a member reads once a character is published.
import calls { Edit }
import test_tabs { css }
import server/scenarios
import ../share/edition { Choice }
import ./account { joined }
import ./main { play }
import ./scenes { enter, paradox, study, tied_tone, tied_wholes, withdraw }

with scenarios, test_tabs

test "a published reading that nobody proposed is labeled, with every scholar beside it" {
  play(() => {
    group = study(paradox)
    enter(group.scholars[4], group.id, "g ong 去", "Min dialects")
    group.publish(:assembled, "Each part has a majority.")
    tab = joined("mei").open_tab(group.address())
    expect tab.texts(css(".decision > *")) == [
      "Edition 1 · Assembled from the most supported parts",
      "g ang 平 Assembled: no scholar entered this reading",
      "Each part has a majority.",
      "Published by ed on Mar 1, 2027",
      "Counted whole: k ang 平 Entered by 2 of 5 scholars",
    ]
    expect tab.texts(css(".camp .syllable, .camp li")) == [
      "k ang 平", "ann", "bo", "g ang 上", "cy", "g eng 平", "di", "g ong 去", "eve Min dialects",
    ]
  })
}

test "an assembled reading that was passed over is labeled too" {
  play(() => {
    group = study(paradox)
    group.publish(:whole, "Someone should stand behind it.")
    tab = joined("mei").open_tab(group.address())
    expect tab.texts(css(".decision > .outcome, .supporters, .other-count")) == [
      "k ang 平 Entered by 2 of 5 scholars",
      "ann and bo",
      "Counted in parts: g ang 平 Assembled: no scholar entered this reading",
    ]
    expect tab.texts(css(".camp li")) == ["cy", "di", "eve"]
  })
}

test "an edition shows a supporter's evidence, even once they've withdrawn" {
  play(() => {
    group = study(["k ang 平"])
    enter(group.scholars[0], group.id, "k ang 平", "古郎切")
    group.publish(:whole, "")
    withdraw(group.scholars[0], group.id, "k ang 平", "古郎切")
    expect joined("mei").open_tab(group.address()).is_visible("古郎切")
  })
}

test "an unresolved edition has no reading, and lists everyone's" {
  play(() => {
    group = study(["k ang 平", "g ang 平"])
    group.publish(:unresolved, "We need more evidence.")
    tab = joined("mei").open_tab(group.address())
    expect tab.count(css(".decision .syllable")) == 0
    expect tab.texts(css(".other-count")) == [
      "Counted whole: a tie, which stays unresolved",
      "Counted in parts: a tie on the initial, which stays unresolved",
    ]
    expect tab.texts(css(".camp .syllable")) == ["k ang 平", "g ang 平"]
  })
}

test "an edition that follows one count shows the other's tie, even once that's been broken" {
  play(() => {
    (entered, choice, tie) = each(
      (tied_tone, Choice.whole, "Counted in parts: a tie on the tone, which stays unresolved"),
      (tied_wholes, Choice.assembled, "Counted whole: a tie, which stays unresolved"),
    )
    group = study(entered)
    group.publish(choice, "One count is clear.")
    tab = joined("mei").open_tab(group.address())
    expect tab.texts(css(".other-count")) == [tie]

    enter(joined("fu", :scholar), group.id, entered[0])
    for address in [group.address(), "/handbook"] {
      tab.visit(address)
      expect tab.texts(css(".other-count")) == [tie]
    }
  })
}

test "later changes are listed beside an edition, which is kept when another follows" {
  play(() => {
    group = study(paradox)
    group.publish(:assembled, "Each part has a majority.")
    enter(group.scholars[0], group.id, "k ang 平", "古郎切")
    enter(group.scholars[2], group.id, "k ang 平")
    withdraw(group.scholars[3], group.id, "g eng 平")
    enter(joined("fu", :scholar), group.id, "g ang 平")
    tab = joined("mei").open_tab(group.address())
    expect tab.texts(css(".since li")) == [
      "ann has revised the evidence for k ang 平 古郎切",
      "cy has changed to k ang 平",
      "fu has entered g ang 平",
      "di has withdrawn g eng 平",
    ]

    group.publish(:whole, "")
    tab.reload()
    tab.click("Edition 1")
    expect tab.count(css(".since")) == 0
    expect tab.texts(css("details tbody .piece")).join(" ") == paradox.join(" ")
    expect tab.texts(css(".decision > .outcome")) == [
      "k ang 平 Entered by 3 of 5 scholars",
      "g ang 平 Assembled: no scholar entered this reading",
    ]
  })
}

test "the list and the handbook show the latest edition, which a change of name doesn't outdate" {
  play(() => {
    group = study(["k ang 平"])
    group.publish(:whole, "")
    enter(group.scholars[0], group.id, "g ang 平")
    group.publish(:whole, "")
    _ = group.scholars[0].send(Server.account.rename(Edit.of("ann", "Ann Lin")))
    tab = joined("mei").open_tab("/")
    expect tab.texts(css(".publication")) == ["g ang 平 Entered by 1 of 1 scholar"]
    tab.click("Handbook")
    expect tab.texts(css(".edition h3")) == ["Edition 2 · Both counts agree", "Minority note"]
  })
}
