import test_tabs { css }
import server/scenarios { wait }
import ../share/count { ballots_of }
import ./account { joined, signed_in }
import ./characters
import ./main { play }
import ./meetings { meeting_with_stray, new_meeting, open_round, prepared_meeting }
import ./scenes { enter, publish_as, spellings }

with scenarios, test_tabs

test "the agenda has differing counts, ties, agreements and then the unread, as they stand" {
  play(() => {
    meeting = prepared_meeting()
    expect meeting.editor.send(Server.agenda.items(meeting.id)).is_empty()
    meeting.close()
    publish_as(meeting.editor, meeting.character("同"), :whole, "")
    tab = meeting.scholars[0].open_tab(meeting.address())
    expect tab.texts(css(".hanzi")) == ["中", "弓", "東", "同", "空", "風"]
    the_rest: List<Text> = [
      "t uwŋ 平 Entered by 4 of 5 scholars",
      "d -uwŋ 平 Entered by 1 of 1 scholar",
      "k' uwŋ 平 Entered by 2 of 3 scholars",
      "No readings",
    ]
    (whole, in_parts) = (tab.texts(css(".counted-whole")), tab.texts(css(".counted-in_parts")))
    expect whole[..2] == ["t juwŋ 平 Entered by 2 of 5 scholars", "a tie, which stays unresolved"]
    expect in_parts[..2] == [
      "ʈ juwŋ 平 Assembled: no scholar entered this reading",
      "a tie on the initial, the final and the tone, which stays unresolved",
    ]
    expect whole[2..] == the_rest and in_parts[2..] == the_rest
    expect tab.texts(css("tr:has(.alert) :is(.hanzi, .alert)")) == [
      "空",
      "The initials “k'” (s1, s2) and “k’” (s3) look alike, but are different text, so they're counted apart.",
    ]
    expect tab.texts(css(".publication")).map(it => it == "Published")
      == [false, false, false, true, false, false]

    enter(meeting.scholars[1], meeting.character("同"), "d uŋ 平")
    wait(15s)
    expect tab.texts(css(".hanzi")) == ["中", "同", "弓", "東", "空", "風"]
    tab.click(css("tr:first-child a"))
    expect tab.address() == "/characters/{meeting.character("中")}"
  })
}

test "new evidence for a ticked character stops them all once, and that character is named" {
  set_time_limit(2m)
  play(() => {
    meeting = prepared_meeting()
    meeting.close()
    (tab, east) = (meeting.editor.open_tab(meeting.address()), meeting.character("東"))
    tab.click("Publish together")
    expect tab.texts(css(".offer :is(.hanzi, .outcome, .camp)")) == [
      "東", "t uwŋ 平 Entered by 4 of 5 scholars", "t uŋ 平 s5",
      "同", "d -uwŋ 平 Entered by 1 of 1 scholar",
      "空", "k' uwŋ 平 Entered by 2 of 3 scholars", "k’ uwŋ 平 s3",
    ]
    tab.click("Publish 同 same")
    enter(meeting.scholars[4], east, "t uŋ 平", "Min dialects")
    enter(meeting.scholars[0], meeting.character("同"), "d uwŋ 平")
    wait(each(0s, 15s))  // The page may or may not have heard of it.
    tab.click("Publish")
    expect tab.has_text(css(".form-error"), "since 東 “east” changed") and meeting.published() == ""
    expect tab.texts(css(".offer:has(.badge) li")) == ["s5 Min dialects"]
    tab.click("Publish")
    expect meeting.published() == "東空" and not tab.is_visible("Cancel")

    mei = joined("mei")
    members_tab = mei.open_tab("/characters/{east}")
    expect members_tab.is_visible("Edition 1 · Both counts agree")
    expect members_tab.texts(css(".camp, blockquote")) == ["t uŋ 平 s5 Min dialects"]
    for glyph in ["同", "弓", "中"] {
      expect mei.send(Server.characters.one(meeting.character(glyph))).ballots is none
    }
  })
}

test "a character that leaves the list is named, and one that joins it isn't ticked" {
  set_time_limit(2m)
  play(() => {
    meeting = prepared_meeting()
    meeting.close()
    tab = signed_in("admin").open_tab(meeting.address())
    tab.click("Publish together")
    publish_as(meeting.editor, meeting.character("東"), :whole, "A comment.")
    enter(meeting.scholars[1], meeting.character("同"), "d uŋ 平")
    enter(meeting.scholars[1], meeting.character("風"), "p uŋ 平")
    wait(each(0s, 15s))
    tab.click("Publish")
    expect tab.has_text(css(".form-error"), "since 東 “east” and 同 “same” changed")
    expect tab.texts(css(".offer .hanzi")) == ["風", "空"] and meeting.published() == "東"
    tab.click("Publish")
    expect meeting.published() == "東空"
  })
}

test "a ticked character that's taken out stops them all once, and is published by itself" {
  set_time_limit(2m)
  play(() => {
    meeting = meeting_with_stray()
    (ed, same) = (meeting.editor, meeting.character("同"))
    enter(meeting.scholars[2], meeting.character("弓"), "k juwŋ 平")
    meeting.close()
    tab = ed.open_tab(meeting.address())
    tab.click("Publish together")
    expect tab.is_visible("3 ticked")
    outdated = meeting.publishing(["東", "同"])
    _ = signed_in("admin").send(meeting.taking_out("同"))
    expect ed.send(outdated) fails e and e.message == "同 “same” is no longer in the round."
    wait(each(0s, 15s))
    tab.click("Publish")
    expect tab.has_text(css(".form-error"), "since 同 “same” changed") and meeting.published() == ""
    tab.click("Publish")
    expect meeting.published() == "東弓" and spellings(ed, same) == ["s1: d uwŋ 平"]

    expect open_round(ed, ["同→same"]) fails e and e.message.contains("already has a reading")
    tab.visit("/characters/{same}")
    tab.click("Publish an edition")
    tab.click("Publish")
    expect tab.is_visible("Edition 1 · Both counts agree")
  })
}

test "a ticked character that's taken out is named, even if its round went with it" {
  play(() => {
    lone = new_meeting().another(["江→river"])
    enter(lone.scholars[0], lone.character("江"), "k æwŋ 平")
    lone.close()
    tab = signed_in("admin").open_tab(lone.address())
    tab.click("Publish together")
    _ = lone.editor.send(lone.taking_out("江"))
    tab.click("Publish")
    expect tab.screen().contains("Nothing was published, since 江 “river” changed")
    expect lone.published() == ""
  })
}

test "only an editor publishes together, and one character that doesn't agree undoes the others" {
  play(() => {
    meeting = prepared_meeting()
    meeting.close()
    for other in [meeting.scholars[0], joined("mei")] {
      expect other.send(meeting.publishing(["東"])) fails e and e.kind is :forbidden
    }

    for glyph in ["中", "弓", "風"] {
      expect meeting.editor.send(meeting.publishing(["東", glyph])) fails e and e.kind is :invalid
    }

    expect meeting.published() == ""
  })
}

test "guessing a sealed fingerprint tells nothing, even through another round that's closed" {
  play(() => {
    meeting = prepared_meeting()
    (ed, closed) = (meeting.editor, meeting.another(["江→river"]))
    closed.close()
    for round_id in [meeting.id, closed.id] {
      refusals = ballots_of(["d -uwŋ 平", "t uŋ 去"]).map(ballot => {
        scholar_id = meeting.scholars[0].send(Server.account.me()).id
        guess = fingerprint([Ballot { ..ballot, scholar_id, scholar: "s1" }])
        ticked = Map.of([meeting.character("同")], id => (id, guess))
        ed.send(Server.agenda.publish_together(round_id, ticked)) catch e { return e.message }
        panic("it was published")
      })

      expect refusals[0] == refusals[1]
    }
  })
}

test "a fingerprint changes with anything in the ballots" {
  [usual, other] = ballots_of(["k jang 平", "k jang 平"]) else panic("there are two")
  respelled = ballots_of(["kj ang 平", "g jang 平", "k jeng 平", "k jang 上"])
  variants = respelled.map(it => Ballot { ..usual, reading: it.reading }) + [
    usual,
    Ballot { ..usual, scholar_id: "x" },
    Ballot { ..usual, scholar: "x" },
    Ballot { ..usual, evidence: "x" },
  ]
  prints = variants.map(it => fingerprint([other, it])) + [fingerprint([other]), fingerprint([])]
  expect Set.of(prints).size == 10
}
