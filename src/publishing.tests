import server/scenarios { anonymous }
import ../share/count { reading_of }
import ./account { joined }
import ./characters
import ./main { play }
import ./scenes { docket, enter, paradox, publish_as, spellings, study, withdraw }

with scenarios

test "where the counts differ, either can be published, but only with a reason" {
  play(() => {
    group = study(paradox)
    (choice, spelled) = each((Choice.whole, "k ang 平"), (Choice.assembled, "g ang 平"))
    for blank in ["", " \u{3000}\u{200b}"] {
      expect group.publish(choice, blank) fails e and e.message.contains("Give a reason")
    }

    expect group.publish(:unresolved, "Too hard.") fails e
      and e.message.contains("Neither count is tied")
    group.publish(choice, "The fanqie decides it.")
    [only] = group.editions() else panic("there should be one edition")
    expect only.reading == reading_of(spelled) and only.ballots.size == 5
    expect only.editor == "ed" and only.reason == "The fanqie decides it."
  })
}

test "the editor can't break a tie, or publish from no readings" {
  play(() => {
    group = study([])
    expect group.publish(:unresolved, "Why not?") fails e
      and e.message.contains("nothing to publish")
    enter(joined("ann", :scholar), group.id, "k ang 平")
    enter(joined("bo", :scholar), group.id, "g ang 平")
    for choice in [Choice.whole, Choice.assembled] {
      expect group.publish(choice, "I prefer k.") fails e
        and e.message.contains("a tie stays unresolved")
    }

    group.publish(:unresolved, "We need more evidence.")
    expect group.editions()[0].reading is none
  })
}

test "an editor who drops or alters a reading in their call is refused" {
  play(() => {
    group = study(["k ang 平", "k ang 平", "g ang 平"])
    var forged = docket(group.editor, group.id)
    if each(true, false) {
      forged.ballots.retain(ballot => ballot.scholar != "cy")
    } else {
      for edit ballot in forged.ballots { ballot.reading.initial = "k" }
    }

    publishing = Server.publishing.publish(group.id, Seen.of(forged), :whole, "")
    expect group.editor.send(publishing) fails e and e.code == "changed_elsewhere"
    expect group.editions().is_empty()
  })
}

test "only an editor publishes" {
  play(() => {
    group = study(["k ang 平"])
    publishing =
      Server.publishing.publish(group.id, Seen.of(docket(group.editor, group.id)), :whole, "")
    for other in [copy group.scholars[0], joined("mei")] {
      expect other.send(publishing) fails e and e.message == "Only an editor can publish."
    }

    expect anonymous().send(publishing) fails e and e.kind is :signed_out
  })
}

test "an edition stays as it was, whatever its scholars and its editor do next" {
  play(() => {
    group = study(["k ang 平"])
    group.publish(:whole, "")
    (first, ann) = (copy group.editions()[0], copy group.scholars[0])
    expect group.publish(:whole, "") fails e and e.message.contains("only repeat")

    enter(ann, group.id, "g ang 平")
    _ = ann.send(Server.account.rename(calls.Edit.of("ann", "Ann Lin")))
    publish_as(joined("flo", :editor), group.id, :whole, "")
    withdraw(ann, group.id, "g ang 平")
    expect group.editor.send(Server.characters.remove(group.id)) fails e
      and e.message.contains("can't be removed")
    expect group.editions().map(one => "{one.number} {one.editor}") == ["2 flo", "1 ed"]
    expect group.editions()[1] == first
  })
}

test "publishing early doesn't hide a later reading from the members" {
  play(() => {
    (group, mei) = (study(["k ang 平"]), joined("mei"))
    expect spellings(mei, group.id).is_empty()
    group.publish(:whole, "")
    enter(joined("bo", :scholar), group.id, "g ang 平")
    expect spellings(mei, group.id) == ["ann: k ang 平", "bo: g ang 平"]
  })
}
