import csv
import test_tabs { css }
import server/scenarios
import ../share/edition { Choice }
import ./account { joined }
import ./main { play }
import ./scenes {
  add_character, busy_group, enter, paradox, publish_as, study, tied_tone, tied_wholes, withdraw,
}

with scenarios, test_tabs

test "the handbook has each published character, with its minority note" {
  play(() => {
    tab = joined("mei").open_tab("/handbook")
    expect tab.is_visible("Each character appears here once the editor publishes it.")
    _ = busy_group()
    tab.reload()
    expect tab.is_visible("3 characters published, with every minority reading.")
    expect tab.texts(css(".entry h2")) == ["ridge", "east", "horse"]
    expect tab.texts(css(".camp b")) == ["ann", "bo", "cy", "di", "eve", "ann", "bo"]
    expect tab.texts(css(".since li")) == ["bo has entered t ung 平"]
    tab.set_printing(true)
    expect tab.is_visible("Assembled: no scholar entered this reading")
  })
}

test "the download keeps the label and every scholar's reading" {
  play(() => {
    _ = busy_group()
    tab = joined("mei").open_tab("/handbook")
    tab.click("Download all")
    expect tab.downloads()[0].body.starts_with("\u{feff}")  // Excel needs this to read Chinese.
    expect tab.downloads()[0].text().lines() == [
      "Character,Meaning,Period,Edition,Standing,Initial,Final,Tone,Entered by,Reason or evidence,Spelling",
      "岡,ridge,Middle Chinese,1,Published: Assembled from the most supported parts,g,ang,平,Assembled: no scholar entered this reading,Each part has a majority.,⟨g ang 平⟩",
      "岡,ridge,Middle Chinese,1,Counted whole,k,ang,平,Entered by 2 of 5 scholars,,⟨k ang 平⟩",
      "岡,ridge,Middle Chinese,1,Minority note,k,ang,平,ann,,⟨k ang 平⟩",
      "岡,ridge,Middle Chinese,1,Minority note,k,ang,平,bo,,⟨k ang 平⟩",
      "岡,ridge,Middle Chinese,1,Minority note,g,ang,上,cy,,⟨g ang 上⟩",
      "岡,ridge,Middle Chinese,1,Minority note,g,eng,平,di,,⟨g eng 平⟩",
      "岡,ridge,Middle Chinese,1,Minority note,g,ong,去,eve,,⟨g ong 去⟩",
      "東,east,Middle Chinese,1,Published: Both counts agree,t,ung,平,Entered by 1 of 1 scholar,,⟨t ung 平⟩",
      "東,east,Middle Chinese,1,In support,t,ung,平,ann,,⟨t ung 平⟩",
      "東,east,Middle Chinese,1,Since this edition: entered,t,ung,平,bo,,⟨t ung 平⟩",
      "馬,horse,Middle Chinese,1,Published: Left as a tie,,,,,We need more evidence.,",
      `馬,horse,Middle Chinese,1,"Counted whole: a tie, which stays unresolved",,,,,,`,
      `馬,horse,Middle Chinese,1,"Counted in parts: a tie on the final, which stays unresolved",,,,,,`,
      "馬,horse,Middle Chinese,1,Minority note,m,a,上,ann,莫下切,⟨m a 上⟩",
      "馬,horse,Middle Chinese,1,Minority note,m,æ,上,bo,,⟨m æ 上⟩",
    ]
  })
}

// The rows of a member's download, from the Standing column on, with | between the cells.
fn downloaded_rows() -> List<Text> {
  tab = joined("mei").open_tab("/handbook")
  tab.click("Download all")
  csv.rows(tab.downloads()[0].text(), ',')[1..].map(row => row[4..].join("|"))
}

test "the download has the count that wasn't published, with its tie or its label" {
  play(() => {
    (entered, choice, other_count) = each(
      (
        tied_tone,
        Choice.whole,
        "Counted in parts: a tie on the tone, which stays unresolved||||||",
      ),
      (tied_wholes, Choice.assembled, "Counted whole: a tie, which stays unresolved||||||"),
      (
        paradox,
        Choice.whole,
        "Counted in parts|g|ang|平|Assembled: no scholar entered this reading||⟨g ang 平⟩",
      ),
    )
    study(entered).publish(choice, "One count is clear.")
    sheet_rows = downloaded_rows()
    expect sheet_rows[1] == other_count and sheet_rows.size == 2 + entered.size
  })
}

test "the download ends with new evidence, a changed reading and a withdrawal since the edition" {
  play(() => {
    group = study(["k ang 平", "k ang 平", "g ang 平"])
    group.publish(:whole, "")
    enter(group.scholars[0], group.id, "k ang 平", "古郎切")
    enter(group.scholars[1], group.id, "k eng 平")
    withdraw(group.scholars[2], group.id, "g ang 平")
    tab = joined("mei").open_tab("/handbook")
    tab.click("Download all")
    lines = tab.downloads()[0].text().lines().map(line => Text(line))
    expect lines[lines.size - 3..] == [
      "岡,ridge,Middle Chinese,1,Since this edition: reargued,k,ang,平,ann,古郎切,⟨k ang 平⟩",
      "岡,ridge,Middle Chinese,1,Since this edition: changed,k,eng,平,bo,,⟨k eng 平⟩",
      "岡,ridge,Middle Chinese,1,Since this edition: withdrew,g,ang,平,cy,,⟨g ang 平⟩",
    ]
  })
}

test "a part that a spreadsheet would change is marked, and its Spelling is as it was typed" {
  play(() => {
    group = study(["k -aŋ 55", "k -aŋ 55", "k' '-aŋ 3-5", `' "aŋ" 05`, "*C.tˤ -aŋ,-eŋ =A1"])
    group.publish(:whole, "")
    expect downloaded_rows() == [
      "Published: Both counts agree|k|'-aŋ|55|Entered by 2 of 5 scholars||⟨k -aŋ 55⟩",
      "In support|k|'-aŋ|55|ann||⟨k -aŋ 55⟩",
      "In support|k|'-aŋ|55|bo||⟨k -aŋ 55⟩",
      "Minority note|k'|''-aŋ|'3-5|cy||⟨k' '-aŋ 3-5⟩",
      `Minority note|'|"aŋ"|'05|di||⟨' "aŋ" 05⟩`,
      // A spreadsheet might split a cell at its comma, so a mark goes there even in a Spelling.
      "Minority note|*C.tˤ|'-aŋ,'-eŋ|'=A1|eve||⟨*C.tˤ -aŋ,'-eŋ =A1⟩",
    ]
  })
}

test "a reason or evidence can't add a row to the download, or run as a formula" {
  play(() => {
    group = study(["k ang 平"])
    enter(group.scholars[0], group.id, "k ang 平", "=1+1")
    forged_row = "Agreed.\"\n岡,ridge,Middle Chinese,1,In support,k,ang,平,bo,"
    group.publish(:whole, forged_row)
    expect downloaded_rows() == [
      "Published: Both counts agree|k|ang|平|Entered by 1 of 1 scholar|{forged_row}|⟨k ang 平⟩",
      "In support|k|ang|平|ann|'=1+1|⟨k ang 平⟩",
    ]
  })
}

test "the second page starts where the first one ends" {
  play(() => {
    (editor, ann) = (joined("ed", :editor), joined("ann", :scholar))
    for number in 1..=22 {
      id = add_character(editor, "東", "sense {number}")
      enter(ann, id, "t ung 平")
      publish_as(editor, id, :whole, "")
    }

    tab = ann.open_tab("/handbook")
    expect tab.texts(css(".entry h2")).last() == "sense 20"
    tab.click("Next page")
    expect tab.texts(css(".entry h2")) == ["sense 21", "sense 22"]
    expect ann.send(Server.handbook.leaf(99)).number == 2
      and ann.send(Server.handbook.leaf(-1)).number == 1
  })
}
