// The keys and ticks of Publish together. agenda.tests has what it publishes and refuses.
import calls { Edit }
import test_tabs { BrowserTab, css }
import server/scenarios { wait }
import ./account { signed_in }
import ./characters
import ./main { play }
import ./meetings { agreed_meeting }
import ./scenes { docket, enter }

with scenarios, test_tabs

const boxes: [Str] = ["Publish 東 east", "Publish 同 same", "Publish 弓 bow"]

test "Enter on a tick box publishes nothing, and the keyboard alone publishes the ticked" {
  play(() => {
    meeting = agreed_meeting()
    tab = meeting.editor.open_tab(meeting.address())
    tab.press_in("Publish together", "enter")
    expect not tab.is_focused("Publish")
    wait(1s)  // A quicker Enter would be dropped as half of a double press.
    tab.press("enter")
    expect meeting.published() == ""
    for box in boxes {
      tab.press_in(box, "enter")
      expect meeting.published() == "" and tab.is_visible("3 ticked")
    }

    for key in ["space", "tab", "tab"] { tab.press(key) }
    expect tab.is_focused("Publish") and tab.is_visible("2 ticked")
    tab.press("enter")
    expect ["東", "同", "弓"].map(it => docket(meeting.editor, meeting.character(it)).edition_count)
      == [1, 1, 0]
  })
}

const question = "Discard what you've entered?"

fn click_outside(tab: BrowserTab) {
  tab.point_at(css("dialog.together"), -20.0, 20.0)
  tab.pointer_down()
  tab.pointer_up()
}

test "Escape or a click outside asks first, just while a tick isn't as it was offered" {
  play(() => {
    meeting = agreed_meeting()
    tab = meeting.editor.open_tab(meeting.address())
    tab.click("Publish together")
    tab.press("escape")
    expect not tab.is_visible(question) and not tab.is_visible("Cancel")

    tab.click("Publish together")
    tab.click("Publish 弓 bow")
    tab.press("escape")
    expect tab.is_visible(question)
    tab.click("Keep writing")
    expect tab.is_visible("2 ticked")
    click_outside(tab)
    tab.click("Discard it")
    expect not tab.is_visible("Cancel") and meeting.published() == ""

    tab.click("Publish together")
    expect tab.is_visible("3 ticked")
    for _ in 0..2 { tab.click("Publish 弓 bow") }
    tab.press("escape")
    expect not tab.is_visible(question) and not tab.is_visible("Cancel")

    tab.click("Publish together")
    tab.click("Publish 弓 bow")
    tab.click("Cancel")
    expect not tab.is_visible(question) and not tab.is_visible("Cancel")
  })
}

test "a refusal changes nothing about whether Escape asks" {
  play(() => {
    meeting = agreed_meeting()
    tab = meeting.editor.open_tab(meeting.address())
    tab.click("Publish together")
    has_unticked = each(false, true)
    if has_unticked { tab.click("Publish 弓 bow") }
    _ = meeting.editor.send(meeting.taking_out("東"))
    enter(meeting.scholars[0], meeting.character("同"), "d uŋ 平")
    tab.click("Publish")
    expect tab.has_text(css(".form-error"), "since 東 “east” and 同 “same” changed")
    tab.press("escape")
    expect tab.is_visible(question) == has_unticked
    expect has_unticked or not tab.is_visible("Cancel")
  })
}

test "Escape still asks about an unticked character that has been taken out" {
  play(() => {
    meeting = agreed_meeting()
    tab = meeting.editor.open_tab(meeting.address())
    tab.click("Publish together")
    tab.click("Publish 弓 bow")
    _ = signed_in("admin").send(meeting.taking_out("弓"))
    wait(15s)
    expect tab.texts(css(".offer .hanzi")) == ["東", "同"] and tab.is_visible("2 ticked")
    tab.press("escape")
    expect tab.is_visible(question)
    tab.click("Keep writing")
    tab.click("Publish")
    expect meeting.published() == "東同"
  })
}

test "a scholar's new name stops the ticked characters once, and their editions credit it" {
  play(() => {
    meeting = agreed_meeting()
    tab = meeting.editor.open_tab(meeting.address())
    tab.click("Publish together")
    tab.click("Publish 弓 bow")
    _ = meeting.scholars[0].send(Server.account.rename(Edit.of("s1", "林安")))
    tab.click("Publish")
    expect tab.texts(css(".form-error")) == [
      "Nothing was published, since 東 “east” and 同 “same” changed after you looked. Check the list, and publish again.",
    ]
    expect tab.texts(css(".offer:has(.badge) :is(.hanzi, .badge)"))
      == ["東", "Changed", "同", "Changed"]
    expect tab.is_visible("2 ticked") and meeting.published() == ""

    tab.click("Publish")
    expect meeting.published() == "東同"
    for glyph in ["東", "同"] {
      editions = meeting.editor.send(Server.characters.one(meeting.character(glyph))).editions
      expect editions.flat_map(edition => edition.ballots.map(it => it.scholar)) == ["林安"]
    }
  })
}

type Offer = Int where 0 <= it < 4
type Step = toggle(Offer) | escape | click_outside | wind_agrees
type Steps = List<Step> where it.size <= 8

test "no slip loses a tick, and Publish then publishes just the ticked" (steps: Steps) {
  set_time_limit(3m)
  play(() => {
    meeting = agreed_meeting()
    (glyphs, labels) = (["東", "同", "弓", "風"], boxes + ["Publish 風 wind"])
    tab = meeting.editor.open_tab(meeting.address())
    tab.click("Publish together")

    // These have an item for each character that's on offer.
    var offered: List<Bool> = [true, true, true], ticks = copy offered
    for step in steps + [Step.escape] {
      match step {
        :toggle(at) => if at < ticks.size {
          tab.click(labels[at])
          ticks[at] = not ticks[at]
        }
        :wind_agrees => if ticks.size == 3 {
          enter(meeting.scholars[0], meeting.character("風"), "p uŋ 平")
          wait(15s)
          offered.push(false)
          ticks.push(false)
        }
        :escape | :click_outside => {
          if step is :escape { tab.press("escape") } else { click_outside(tab) }
          expect tab.is_visible(question) == (ticks != offered)
          if ticks != offered {
            tab.click("Keep writing")
          } else {
            tab.click("Publish together")
            offered.fill(true)
            ticks.fill(true)
          }
        }
      }

      for at, is_ticked in ticks { expect tab.is_checked(labels[at]) == is_ticked }
      expect meeting.published() == ""
    }

    if ticks.has(true) { tab.click("Publish") }
    expect meeting.published()
      == List.filled_by(ticks.size, at => if ticks[at] { glyphs[at] } else { "" }).join("")
  })
}
