import test_tabs { css }
import server/scenarios { wait }
import ./main { play }
import ./scenes { enter, prepared_meeting, publish_as }

with scenarios, test_tabs

test "the agenda has differing counts, ties, agreements and then the unread, as they stand" {
  play(() => {
    meeting = prepared_meeting()
    expect meeting.editor.send(Server.agenda.items(meeting.id)).is_empty()
    meeting.close()
    publish_as(meeting.editor, meeting.character("同"), :whole, "")
    tab = meeting.scholars[0].open_tab(meeting.address())
    expect tab.texts(css(".hanzi")) == ["中", "弓", "東", "同", "空", "風"]
    the_rest: List<Text> = [
      "t uwŋ 平 Entered by 4 of 5 scholars",
      "d -uwŋ 平 Entered by 1 of 1 scholar",
      "k' uwŋ 平 Entered by 2 of 3 scholars",
      "No readings",
    ]
    (whole, in_parts) = (tab.texts(css(".counted-whole")), tab.texts(css(".counted-in_parts")))
    expect whole[..2] == ["t juwŋ 平 Entered by 2 of 5 scholars", "a tie, which stays unresolved"]
    expect in_parts[..2] == [
      "ʈ juwŋ 平 Assembled: no scholar entered this reading",
      "a tie on the initial, the final and the tone, which stays unresolved",
    ]
    expect whole[2..] == the_rest and in_parts[2..] == the_rest
    expect tab.texts(css("tr:has(.alert) :is(.hanzi, .alert)")) == [
      "空",
      "The initials “k'” (s1, s2) and “k’” (s3) look alike, but are different text, so they're counted apart.",
    ]
    expect tab.texts(css(".publication")).map(it => it == "Published")
      == [false, false, false, true, false, false]

    enter(meeting.scholars[1], meeting.character("同"), "d uŋ 平")
    wait(15s)
    expect tab.texts(css(".hanzi")) == ["中", "同", "弓", "東", "空", "風"]
    tab.click(css("tr:first-child a"))
    expect tab.address() == "/characters/{meeting.character("中")}"
  })
}
