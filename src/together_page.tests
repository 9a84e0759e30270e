// The keys and ticks of Publish together. agenda.tests has what it publishes and refuses.
import test_tabs
import server/scenarios { wait }
import ./main { play }
import ./scenes { agreed_meeting, docket }

with scenarios, test_tabs

const boxes: [Str] = ["Publish 東 east", "Publish 同 same", "Publish 弓 bow"]

test "Enter on a tick box publishes nothing, and the keyboard alone publishes the ticked" {
  play(() => {
    meeting = agreed_meeting()
    tab = meeting.editor.open_tab(meeting.address())
    tab.press_in("Publish together", "enter")
    expect not tab.is_focused("Publish")
    wait(1s)  // A quicker Enter would be dropped as half of a double press.
    tab.press("enter")
    expect meeting.published() == ""
    for box in boxes {
      tab.press_in(box, "enter")
      expect meeting.published() == "" and tab.is_visible("3 ticked")
    }

    for key in ["space", "tab", "tab"] { tab.press(key) }
    expect tab.is_focused("Publish") and tab.is_visible("2 ticked")
    tab.press("enter")
    expect ["東", "同", "弓"].map(it => docket(meeting.editor, meeting.character(it)).edition_count)
      == [1, 1, 0]
  })
}
