import test_tabs { css }
import server/scenarios { wait }
import ./account { joined, signed_in }
import ./main { play }
import ./people { invited }
import ./scenes { enter, paradox, study }

with scenarios, test_tabs

test "the editor sees both readings and their notes, and has to choose one and say why" {
  play(() => {
    tab = study(paradox).editors_tab()
    tab.click("Publish an edition")
    expect tab.texts(css(".choice .outcome")) == [
      "k ang 平 Entered by 2 of 5 scholars",
      "g ang 平 Assembled: no scholar entered this reading",
    ]
    tab.click("Publish")
    expect tab.is_visible("Choose what to publish.")

    tab.click(css("[value=whole]"))
    expect tab.texts(css("dialog .camp li")) == ["cy", "di", "eve"]
    tab.click(css("[value=assembled]"))
    expect tab.texts(css("dialog .camp li")) == ["ann", "bo", "cy", "di", "eve"]
    tab.click("Publish")
    expect tab.is_visible("Give a reason, since the two counts don't agree.")

    tab.type("Your reason", "Each part has a majority.")
    tab.click("Publish")
    expect tab.texts(css(".decision > .outcome"))
      == ["g ang 平 Assembled: no scholar entered this reading"]
  })
}

test "a tied reading isn't offered, and a scholar isn't offered publishing" {
  play(() => {
    group = study(["k ang 平", "g ang 平"])
    tab = group.editors_tab()
    tab.click("Publish an edition")
    expect tab.texts(css(".choice b")) == ["No reading"]
    expect not group.scholars[0].open_tab(group.address()).is_visible("Publish an edition")
  })
}

test "a reading that arrives while the editor is deciding stops them once, and joins the note" {
  play(() => {
    (group, cy) = (study(["k ang 平", "k ang 平"]), joined("cy", :scholar))
    tab = group.editors_tab()
    tab.click("Publish an edition")
    enter(cy, group.id, "g ang 平")
    wait(each(0s, 15s))  // The page may or may not have heard of it.
    tab.click("Publish")
    expect group.editions().is_empty() and tab.has_text(css("body"), "changed since")
    tab.click("Publish")
    expect tab.texts(css(".edition .camp li")) == ["cy"]
  })
}

test "a change that comes before the editor opens the dialog stops them too" {
  play(() => {
    group = study(["k ang 平", "k ang 平"])
    tab = group.editors_tab()
    enter(group.scholars[0], group.id, "k ang 平", "I now doubt this.")
    wait(each(0s, 15s))
    tab.click("Publish an edition")
    tab.click("Publish")
    expect group.editions().is_empty() and tab.has_text(css("body"), "changed since")
    tab.click("Publish")

    // Their own edition doesn't count as such a change.
    tab.click("Publish an edition")
    tab.type("A comment, if you like", "Ann has doubts.")
    tab.click("Publish")
    expect group.editions().size == 2
  })
}

test "an edition is published once, whatever the network does" {
  set_time_limit(3m)
  play(() => {
    group = study(["k ang 平"])
    tab = group.editors_tab()
    tab.click("Publish an edition")
    tab.set_network(each(:lost_request(1), :lost_reply(1), :repeat(5s)))
    tab.click("Publish")
    wait(45s)
    expect group.editions().size == 1 and not tab.is_visible("Cancel")
  })
}

test "the editor is told which of the scholars who can vote haven't" {
  play(() => {
    (group, admin) = (study(["k ang 平"]), signed_in("admin"))
    (bo, _, _) = (joined("bo", :scholar), joined("cy", :scholar), joined("mei"))
    admin.send(Server.people.set_disabled(invited("left", :scholar).1, true))
    admin.send(Server.people.invite("new", "new@example.com", :scholar))
    tab = group.editors_tab()
    expect tab.is_visible("Still to hear from bo and cy.")
    tab.click("Publish an edition")
    expect tab.is_visible("There's no reading yet from bo and cy.")
    enter(bo, group.id, "k ang 平")
    wait(15s)
    expect tab.is_visible("There's no reading yet from cy.")
  })
}
