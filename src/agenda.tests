// The agenda, and the server's side of publishing together. together_page.tests has its dialog.
import test_tabs { css }
import server/scenarios { wait }
import ../share/count { ballots_of }
import ./account { joined }
import ./main { play }
import ./meetings { prepared_meeting }
import ./scenes { enter, publish_as }

with scenarios, test_tabs

test "the agenda has differing counts, ties, agreements and then the unread, as they stand" {
  play(() => {
    meeting = prepared_meeting()
    expect meeting.editor.send(Server.agenda.items(meeting.id)).is_empty()
    meeting.close()
    publish_as(meeting.editor, meeting.character("同"), :whole, "")
    tab = meeting.scholars[0].open_tab(meeting.address())
    expect tab.texts(css(".hanzi")) == ["中", "弓", "東", "同", "空", "風"]
    the_rest: List<Text> = [
      "t uwŋ 平 Entered by 4 of 5 scholars",
      "d -uwŋ 平 Entered by 1 of 1 scholar",
      "k' uwŋ 平 Entered by 2 of 3 scholars",
      "No readings",
    ]
    (whole, in_parts) = (tab.texts(css(".counted-whole")), tab.texts(css(".counted-in_parts")))
    expect whole[..2] == ["t juwŋ 平 Entered by 2 of 5 scholars", "a tie, which stays unresolved"]
    expect in_parts[..2] == [
      "ʈ juwŋ 平 Assembled: no scholar entered this reading",
      "a tie on the initial, the final and the tone, which stays unresolved",
    ]
    expect whole[2..] == the_rest and in_parts[2..] == the_rest
    expect tab.texts(css("tr:has(.alert) :is(.hanzi, .alert)")) == [
      "空",
      "The initials “k'” (s1, s2) and “k’” (s3) look alike, but are different text, so they're counted apart.",
    ]
    expect tab.texts(css(".publication")).map(it => it == "Published")
      == [false, false, false, true, false, false]

    enter(meeting.scholars[1], meeting.character("同"), "d uŋ 平")
    wait(15s)
    expect tab.texts(css(".hanzi")) == ["中", "同", "弓", "東", "空", "風"]
    tab.click(css("tr:first-child a"))
    expect tab.address() == "/characters/{meeting.character("中")}"
  })
}

test "only an editor publishes together, and one character that doesn't agree undoes the others" {
  play(() => {
    meeting = prepared_meeting()
    meeting.close()
    for other in [meeting.scholars[0], joined("mei")] {
      expect other.send(meeting.publishing(["東"])) fails e and e.kind is :forbidden
    }

    for glyph in ["中", "弓", "風"] {
      expect meeting.editor.send(meeting.publishing(["東", glyph])) fails e and e.kind is :invalid
    }

    expect meeting.published() == ""
  })
}

test "guessing a sealed fingerprint tells nothing, even through another round that's closed" {
  play(() => {
    meeting = prepared_meeting()
    (ed, closed) = (meeting.editor, meeting.another(["江→river"]))
    closed.close()
    for round_id in [meeting.id, closed.id] {
      refusals = ballots_of(["d -uwŋ 平", "t uŋ 去"]).map(ballot => {
        scholar_id = meeting.scholars[0].send(Server.account.me()).id
        guess = fingerprint([Ballot { ..ballot, scholar_id, scholar: "s1" }])
        ticked = Map.of([meeting.character("同")], id => (id, guess))
        ed.send(Server.agenda.publish_together(round_id, ticked)) catch e { return e.message }
        panic("it was published")
      })

      expect refusals[0] == refusals[1]
    }
  })
}

test "a fingerprint changes with anything in the ballots" {
  [usual, other] = ballots_of(["k jang 平", "k jang 平"]) else panic("there are two")
  respelled = ballots_of(["kj ang 平", "g jang 平", "k jeng 平", "k jang 上"])
  variants = respelled.map(it => Ballot { ..usual, reading: it.reading }) + [
    usual,
    Ballot { ..usual, scholar_id: "x" },
    Ballot { ..usual, scholar: "x" },
    Ballot { ..usual, evidence: "x" },
  ]
  prints = variants.map(it => fingerprint([other, it])) + [fingerprint([other]), fingerprint([])]
  expect Set.of(prints).size == 10
}
