import server/scenarios
import ./account { joined, signed_in }
import ./characters
import ./main { play }
import ./meetings { Meeting, new_meeting, pasted, typed }
import ./scenes { add_character, enter, proposal_of }

with scenarios

// Each marked row, as in "東: Why.".
fn marks(meeting: Meeting, refusal: CallError) -> List<Text> {
  first = calls.Problem { field: refusal.field, message: refusal.message }
  ([first] + (refusal.others else [])).map(problem => {
    dossier = meeting.editor.send(Server.characters.one(problem.field else ""))
    "{dossier.word.glyph}: {problem.message}"
  })
}

test "a save marks every row that's invalid or out of date, and saves none" {
  play(() => {
    meeting = new_meeting()
    s1 = meeting.scholars[0]
    enter(s1, meeting.character("空"), "k uŋ 平")
    saving = meeting.saving([
      ("同", typed("d|-uwŋ|平|")),
      ("東", typed("t |uwŋ|平|")),
      ("弓", typed("|||居戎切")),
      ("風", typed("p|uŋ\u{fffc}|平|")),
      ("中", typed("t|uŋ|平|{"證".repeat(601)}")),
      ("空", typed("k'|uŋ|平|")),
    ])
    expect s1.send(saving) fails e
      and marks(meeting, e) == [
        "東: The initial needs 1 to 24 characters, with no spaces. Write ∅ if there's none.",
        "弓: The initial needs 1 to 24 characters, with no spaces. Write ∅ if there's none.",
        "風: The final has an invisible character. Clear it, and type it again.",
        "中: Keep the evidence to 600 characters.",
        "空: This was changed elsewhere meanwhile.",
      ]
    expect meeting.saved_by(s1) == ["空 k uŋ 平"]
  })
}

test "rows are saved as typed and an empty one is skipped, whether the round is open or closed" {
  play(() => {
    meeting = new_meeting(scholar_count: 2)
    s1 = meeting.scholars[0]
    if each(false, true) { meeting.close() }
    s1.send(meeting.saving([("同", typed("d|-uwŋ|平|")), ("東", typed(`'t|"uwŋ"|平|德紅切`))]))
    cleared = typed("|||", was: proposal_of("d -uwŋ 平"))
    s1.send(meeting.saving([("同", cleared), ("風", typed("p|juwŋ|平|"))]))
    expect meeting.saved_by(s1) == [`東 't "uwŋ" 平 德紅切`, "同 d -uwŋ 平", "風 p juwŋ 平"]
    expect meeting.saved_by(meeting.scholars[1]).is_empty()
  })
}

test "only a scholar has a worksheet, and it reaches only its own round's characters" {
  play(() => {
    meeting = new_meeting()
    for other in [meeting.editor, signed_in("admin"), joined("mei")] {
      expect other.send(meeting.saving([("東", typed("t|uŋ|平|"))])) fails e
        and e.kind is :forbidden
      expect meeting.saved_by(other) fails e and e.kind is :forbidden
    }

    _ = add_character(meeting.editor)
    expect meeting.scholars[0].send(meeting.saving([("岡", typed("k|aŋ|平|"))])) fails e
      and e.message.contains("no longer in the round")
  })
}

test "pasted lines find their rows by word, or else each bad one is named" {
  play(() => {
    meeting = new_meeting()
    good = pasted(["同\u{e0100}→ SAME→d→-uwŋ→平", "→→", "東→east→t →uwŋ→平→"])
    expect meeting.scholars[0].send(Server.worksheet.read_paste(meeting.id, good)) == [
      Filling {
        id: meeting.character("同"),
        initial: "d",
        final: "-uwŋ",
        tone: "平",
        evidence: none,
      },
      Filling {
        id: meeting.character("東"),
        initial: "t ",
        final: "uwŋ",
        tone: "平",
        evidence: "",
      },
    ]
    bad = pasted([
      "弓→bow→k→juwŋ→平", "江→river→k→æwŋ→平", "", "弓→Bow→g→iuŋ→去", "東→east→t→uwŋ",
      "東→east→t→uwŋ→平", "同→same→d→uwŋ→平→→", "中→hit→t→juwŋ→去",
    ])
    expect meeting.scholars[0].send(Server.worksheet.read_paste(meeting.id, bad)) fails e
      and e.message.lines() == [
        "Line 2: Its word has no row in this round.",
        "Line 4: It repeats line 1.",
        "Line 5: It needs 5 or 6 cells, but has 4.",
        "Line 6: It repeats line 5.",
        "Line 7: It needs 5 or 6 cells, but has 7.",
        "Line 8: Its word has no row in this round.",
      ]
  })
}
