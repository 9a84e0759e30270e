// What an open round hides. src/access.tests compares every reply in two worlds as well.
import calls { Seen }
import test_tabs { css }
import server/scenarios { kill, start, wait }
import ../share/count { reading_of }
import ../share/reading { Ballot }
import ./account { signed_in }
import ./characters
import ./main { play }
import ./meetings { new_meeting, prepared_meeting }
import ./overview
import ./publishing { Docket }
import ./readings
import ./rounds
import ./scenes { enter, proposal_of, publish_as, spellings, type_reading }

with scenarios, test_tabs

test "until its round is closed, a reading is sent only to its scholar, even after a restart" {
  play(() => {
    meeting = prepared_meeting()
    (id, s3) = (meeting.character("空"), meeting.scholars[2])
    expect s3.send(Server.rounds.close(meeting.id)) fails e and e.kind is :forbidden
    kill()
    start([])
    expect s3.send(Server.characters.one(id)).own == proposal_of("k’ uwŋ 平")
    for viewer in [s3, meeting.editor, signed_in("admin")] {
      dossier = viewer.send(Server.characters.one(id))
      expect dossier.ballots is none and dossier.lookalikes.is_empty()
      rows = viewer.send(Server.overview.list()).characters
      expect rows.all(row => row.verdict is none and not row.is_unproposed)
    }

    meeting.close()
    expect spellings(s3, id) == ["s1: k' uwŋ 平", "s2: k' uwŋ 平", "s3: k’ uwŋ 平"]
    publish_as(meeting.editor, id, :whole, "")
  })
}

test "publishing a sealed character gets one refusal, whether the guess is right or wrong" {
  play(() => {
    meeting = prepared_meeting()
    scholar_id = meeting.scholars[0].send(Server.account.me()).id
    for spelled in ["d -uwŋ 平", "t uŋ 去"] {
      guess = Ballot { scholar_id, scholar: "s1", reading: reading_of(spelled), evidence: "" }
      seen = Seen.of(Docket { ballots: [guess], edition_count: 0 })
      publishing = Server.publishing.publish(meeting.character("同"), seen, :whole, "")
      expect meeting.editor.send(publishing) fails e
        and e.message == "Its readings are sealed until its round is closed."
    }
  })
}

test "the screens say that readings are sealed, and who hasn't entered one" {
  play(() => {
    meeting = prepared_meeting()
    tab = meeting.editor.open_tab("/")
    expect tab.texts(css(".verdict")) == List.filled(6, Text("Sealed"))
    expect tab.texts(css(".reading-count")) == ["3", "5", "0", "2", "1", "5"]
    expect tab.texts(css("[role=tab]"))
      == ["All 6", "Waiting for you 0", "Counts differ 0", "Nobody proposed 0", "Tied 0"]
    tab.visit("/characters/{meeting.character("空")}")
    expect tab.is_visible("The readings are sealed") and tab.is_disabled("Publish an edition")
    expect tab.is_visible("Still to hear from s4 and s5.")
    expect not tab.received_text().contains("uwŋ")
    expect meeting.scholars[2].open_tab("/").is_visible("Waiting for you 3")
  })
}

test "a scholar enters and withdraws a sealed reading on its character's screen" {
  play(() => {
    meeting = new_meeting()
    id = meeting.character("東")
    tab = meeting.scholars[0].open_tab("/characters/{id}")
    type_reading(tab, "t", "uŋ", "平")
    tab.click("Save my reading")
    expect tab.is_visible("Your reading has been saved and sealed.")
    expect tab.texts(css(".syllable")) == ["t uŋ 平"]
    tab.click("Withdraw")
    tab.click("Withdraw it")
    expect meeting.editor.send(Server.readings.awaited(id)) == ["s1"]
  })
}

test "a colleague's spelling is offered only once it's unsealed, and a key adds to a part's end" {
  play(() => {
    meeting = new_meeting(scholar_count: 2)
    east = meeting.character("東")
    enter(meeting.scholars[1], east, "tʰ uwŋ 平")
    tab = meeting.scholars[0].open_tab("/characters/{east}")
    tab.type("Initial 聲母", "t")
    expect tab.texts(css("[role=option]")).is_empty() and not tab.received_text().contains("tʰ")

    tab.type("Initial 聲母", "")
    meeting.close()
    wait(15s)
    tab.type("Initial 聲母", "t")
    expect tab.texts(css("[role=option]")) == ["tʰ (1 vote)"]
    tab.type("Final 韻母", "uw")
    tab.press_in("Final 韻母", "home")
    tab.click("Add ŋ to the final")
    expect tab.value("Final 韻母") == "uwŋ"
  })
}

test "a scholar whose screen is outdated isn't told that a reading is sealed when it isn't" {
  play(() => {
    meeting = new_meeting()
    tab = meeting.scholars[0].open_tab("/characters/{meeting.character("東")}")
    type_reading(tab, "t", "uŋ", "平")
    _ = meeting.editor.send(meeting.taking_out("東"))
    tab.click("Save my reading")
    expect tab.is_visible("Your reading has been counted.")
  })
}
