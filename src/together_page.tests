// The dialog of Publish together. agenda.tests has the calls that its page would never make.
import calls { Edit }
import test_tabs { BrowserTab, css }
import server/scenarios { wait }
import ./account { joined, signed_in }
import ./characters
import ./main { play }
import ./meetings { agreed_meeting, meeting_with_stray, new_meeting, open_round, prepared_meeting }
import ./scenes { docket, enter, publish_as, spellings }

with scenarios, test_tabs

const boxes: [Str] = ["Publish 東 east", "Publish 同 same", "Publish 弓 bow"]
const question = "Discard what you've entered?"

fn click_outside(tab: BrowserTab) {
  tab.point_at(css("dialog.together"), -20.0, 20.0)
  tab.pointer_down()
  tab.pointer_up()
}

test "Enter on a tick box publishes nothing, and the keyboard alone publishes the ticked" {
  play(() => {
    meeting = agreed_meeting()
    tab = meeting.editor.open_tab(meeting.address())
    tab.press_in("Publish together", "enter")
    expect not tab.is_focused("Publish")
    wait(1s)  // A quicker Enter would be dropped as half of a double press.
    tab.press("enter")
    expect meeting.published() == ""
    for box in boxes {
      tab.press_in(box, "enter")
      expect meeting.published() == "" and tab.is_visible("3 ticked")
    }

    for key in ["space", "tab", "tab"] { tab.press(key) }
    expect tab.is_focused("Publish") and tab.is_visible("2 ticked")
    tab.press("enter")
    expect ["東", "同", "弓"].map(it => docket(meeting.editor, meeting.character(it)).edition_count)
      == [1, 1, 0]
  })
}

test "Escape or a click outside asks first, just while a tick isn't as it was offered" {
  play(() => {
    meeting = agreed_meeting()
    tab = meeting.editor.open_tab(meeting.address())
    tab.click("Publish together")
    tab.press("escape")
    expect not tab.is_visible(question) and not tab.is_visible("Cancel")

    tab.click("Publish together")
    tab.click("Publish 弓 bow")
    tab.press("escape")
    expect tab.is_visible(question)
    tab.click("Keep writing")
    expect tab.is_visible("2 ticked")
    click_outside(tab)
    tab.click("Discard it")
    expect not tab.is_visible("Cancel") and meeting.published() == ""

    tab.click("Publish together")
    expect tab.is_visible("3 ticked")
    for _ in 0..2 { tab.click("Publish 弓 bow") }
    tab.press("escape")
    expect not tab.is_visible(question) and not tab.is_visible("Cancel")

    tab.click("Publish together")
    tab.click("Publish 弓 bow")
    tab.click("Cancel")
    expect not tab.is_visible(question) and not tab.is_visible("Cancel")
  })
}

test "a refusal changes nothing about whether Escape asks" {
  play(() => {
    meeting = agreed_meeting()
    tab = meeting.editor.open_tab(meeting.address())
    tab.click("Publish together")
    has_unticked = each(false, true)
    if has_unticked { tab.click("Publish 弓 bow") }
    _ = meeting.editor.send(meeting.taking_out("東"))
    enter(meeting.scholars[0], meeting.character("同"), "d uŋ 平")
    tab.click("Publish")
    expect tab.has_text(css(".form-error"), "since 東 “east” and 同 “same” changed")
    tab.press("escape")
    expect tab.is_visible(question) == has_unticked
    expect has_unticked or not tab.is_visible("Cancel")
  })
}

test "Escape still asks about an unticked character that has been taken out" {
  play(() => {
    meeting = agreed_meeting()
    tab = meeting.editor.open_tab(meeting.address())
    tab.click("Publish together")
    tab.click("Publish 弓 bow")
    _ = signed_in("admin").send(meeting.taking_out("弓"))
    wait(15s)
    expect tab.texts(css(".offer .hanzi")) == ["東", "同"] and tab.is_visible("2 ticked")
    tab.press("escape")
    expect tab.is_visible(question)
    tab.click("Keep writing")
    tab.click("Publish")
    expect meeting.published() == "東同"
  })
}

test "new evidence for a ticked character stops them all once, and that character is named" {
  set_time_limit(2m)
  play(() => {
    meeting = prepared_meeting()
    meeting.close()
    (tab, east) = (meeting.editor.open_tab(meeting.address()), meeting.character("東"))
    tab.click("Publish together")
    expect tab.texts(css(".offer :is(.hanzi, .outcome, .camp)")) == [
      "東", "t uwŋ 平 Entered by 4 of 5 scholars", "t uŋ 平 s5",
      "同", "d -uwŋ 平 Entered by 1 of 1 scholar",
      "空", "k' uwŋ 平 Entered by 2 of 3 scholars", "k’ uwŋ 平 s3",
    ]
    tab.click("Publish 同 same")
    enter(meeting.scholars[4], east, "t uŋ 平", "Min dialects")
    enter(meeting.scholars[0], meeting.character("同"), "d uwŋ 平")
    wait(each(0s, 15s))  // The page may or may not have heard of it.
    tab.click("Publish")
    expect tab.has_text(css(".form-error"), "since 東 “east” changed") and meeting.published() == ""
    expect tab.texts(css(".offer:has(.badge) li")) == ["s5 Min dialects"]
    tab.click("Publish")
    expect meeting.published() == "東空" and not tab.is_visible("Cancel")

    mei = joined("mei")
    members_tab = mei.open_tab("/characters/{east}")
    expect members_tab.is_visible("Edition 1 · Both counts agree")
    expect members_tab.texts(css(".camp, blockquote")) == ["t uŋ 平 s5 Min dialects"]
    for glyph in ["同", "弓", "中"] {
      expect mei.send(Server.characters.one(meeting.character(glyph))).ballots is none
    }
  })
}

test "a character that leaves the list is named, and one that joins it isn't ticked" {
  set_time_limit(2m)
  play(() => {
    meeting = prepared_meeting()
    meeting.close()
    tab = signed_in("admin").open_tab(meeting.address())
    tab.click("Publish together")
    publish_as(meeting.editor, meeting.character("東"), :whole, "A comment.")
    enter(meeting.scholars[1], meeting.character("同"), "d uŋ 平")
    enter(meeting.scholars[1], meeting.character("風"), "p uŋ 平")
    wait(each(0s, 15s))
    tab.click("Publish")
    expect tab.has_text(css(".form-error"), "since 東 “east” and 同 “same” changed")
    expect tab.texts(css(".offer .hanzi")) == ["風", "空"] and meeting.published() == "東"
    tab.click("Publish")
    expect meeting.published() == "東空"
  })
}

test "a ticked character that's taken out stops them all once, and is published by itself" {
  set_time_limit(2m)
  play(() => {
    meeting = meeting_with_stray()
    (ed, same) = (meeting.editor, meeting.character("同"))
    enter(meeting.scholars[2], meeting.character("弓"), "k juwŋ 平")
    meeting.close()
    tab = ed.open_tab(meeting.address())
    tab.click("Publish together")
    expect tab.is_visible("3 ticked")
    outdated = meeting.publishing(["東", "同"])
    _ = signed_in("admin").send(meeting.taking_out("同"))
    expect ed.send(outdated) fails e and e.message == "同 “same” is no longer in the round."
    wait(each(0s, 15s))
    tab.click("Publish")
    expect tab.has_text(css(".form-error"), "since 同 “same” changed") and meeting.published() == ""
    tab.click("Publish")
    expect meeting.published() == "東弓" and spellings(ed, same) == ["s1: d uwŋ 平"]

    expect open_round(ed, ["同→same"]) fails e and e.message.contains("already has a reading")
    tab.visit("/characters/{same}")
    tab.click("Publish an edition")
    tab.click("Publish")
    expect tab.is_visible("Edition 1 · Both counts agree")
  })
}

test "a ticked character that's taken out is named, even if its round went with it" {
  play(() => {
    lone = new_meeting().another(["江→river"])
    enter(lone.scholars[0], lone.character("江"), "k æwŋ 平")
    lone.close()
    tab = signed_in("admin").open_tab(lone.address())
    tab.click("Publish together")
    _ = lone.editor.send(lone.taking_out("江"))
    tab.click("Publish")
    expect tab.screen().contains("Nothing was published, since 江 “river” changed")
    expect lone.published() == ""
  })
}

test "a scholar's new name stops the ticked characters once, and their editions credit it" {
  play(() => {
    meeting = agreed_meeting()
    tab = meeting.editor.open_tab(meeting.address())
    tab.click("Publish together")
    tab.click("Publish 弓 bow")
    _ = meeting.scholars[0].send(Server.account.rename(Edit.of("s1", "林安")))
    tab.click("Publish")
    expect tab.texts(css(".form-error")) == [
      "Nothing was published, since 東 “east” and 同 “same” changed after you looked. Check the list, and publish again.",
    ]
    expect tab.texts(css(".offer:has(.badge) :is(.hanzi, .badge)"))
      == ["東", "Changed", "同", "Changed"]
    expect tab.is_visible("2 ticked") and meeting.published() == ""

    tab.click("Publish")
    expect meeting.published() == "東同"
    for glyph in ["東", "同"] {
      editions = meeting.editor.send(Server.characters.one(meeting.character(glyph))).editions
      expect editions.flat_map(edition => edition.ballots.map(it => it.scholar)) == ["林安"]
    }
  })
}

type Offer = Int where 0 <= it < 4
type Step = toggle(Offer) | escape | click_outside | wind_agrees
type Steps = List<Step> where it.size <= 8

test "no slip loses a tick, and Publish then publishes just the ticked" (steps: Steps) {
  set_time_limit(3m)
  play(() => {
    meeting = agreed_meeting()
    (glyphs, labels) = (["東", "同", "弓", "風"], boxes + ["Publish 風 wind"])
    tab = meeting.editor.open_tab(meeting.address())
    tab.click("Publish together")

    // These have an item for each character that's on offer.
    var offered: List<Bool> = [true, true, true], ticks = copy offered
    for step in steps + [Step.escape] {
      match step {
        :toggle(at) => if at < ticks.size {
          tab.click(labels[at])
          ticks[at] = not ticks[at]
        }
        :wind_agrees => if ticks.size == 3 {
          enter(meeting.scholars[0], meeting.character("風"), "p uŋ 平")
          wait(15s)
          offered.push(false)
          ticks.push(false)
        }
        :escape | :click_outside => {
          if step is :escape { tab.press("escape") } else { click_outside(tab) }
          expect tab.is_visible(question) == (ticks != offered)
          if ticks != offered {
            tab.click("Keep writing")
          } else {
            tab.click("Publish together")
            offered.fill(true)
            ticks.fill(true)
          }
        }
      }

      for at, is_ticked in ticks { expect tab.is_checked(labels[at]) == is_ticked }
      expect meeting.published() == ""
    }

    if ticks.has(true) { tab.click("Publish") }
    expect meeting.published()
      == List.filled_by(ticks.size, at => if ticks[at] { glyphs[at] } else { "" }).join("")
  })
}
