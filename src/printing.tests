// What's left of a page on paper. These run in Chromium, with the print styles on.
import test_tabs { css }
import server/scenarios
import ../share/edition { Choice }
import ./account { joined }
import ./main { play }
import ./scenes { enter, paradox, study, tied_tone }

with scenarios, test_tabs

test "on paper, an edition has its label, its reason and all of its minority note" {
  play(() => {
    group = study(paradox)
    enter(group.scholars[4], group.id, "g ong 去", "Min dialects")
    group.publish(:assembled, "Each part has a majority.")
    enter(joined("fu", :scholar), group.id, "h ang 平")
    tab = joined("mei").open_tab(each(group.address(), "/handbook"))
    tab.set_printing(true)
    expect not tab.is_visible("Download all")
    expect tab.texts(css(".decision > .outcome, .decision blockquote"))
      == ["g ang 平 Assembled: no scholar entered this reading", "Each part has a majority."]
    expect tab.texts(css(".minority h3, .camp .syllable, .camp b, .camp .evidence")) == [
      "Minority note", "k ang 平", "ann", "bo", "g ang 上", "cy", "g eng 平", "di", "g ong 去",
      "eve", "Min dialects",
    ]
    expect tab.texts(css(".since li")) == ["fu has entered h ang 平"]
  })
}

test "on paper, an edition that follows one count shows the other's tie" {
  play(() => {
    group = study(tied_tone)
    group.publish(:whole, "The fanqie decides it.")
    tab = joined("mei").open_tab(each(group.address(), "/handbook"))
    tab.set_printing(true)
    expect tab.texts(css(".other-count"))
      == ["Counted in parts: a tie on the tone, which stays unresolved"]
    expect tab.texts(css(".camp .syllable, .camp b")) == ["k eng 上", "cy", "g ang 上", "di"]
  })
}

test "whatever is published, each scholar's evidence is beside their name, once" {
  set_time_limit(3m)
  play(() => {
    (entered, choice) =
      each((paradox, Choice.whole), (paradox, Choice.assembled), (tied_tone, Choice.unresolved))
    group = study(entered)
    var credited = List<Text>()
    for i, scholar in group.scholars {
      enter(scholar, group.id, entered[i], "Source {i}")
      credited.push("{scholar.send(Server.account.me()).name} Source {i}")
    }

    group.publish(choice, "The fanqie decides it.")
    tab = joined("mei").open_tab("/")
    for address in [group.address(), "/handbook"] {
      tab.visit(address)
      for is_on_paper in [true, false] {
        tab.set_printing(is_on_paper)
        expect tab.texts(css(".edition li")).sorted() == credited
      }
    }
  })
}
