import server/scenarios { TestClient }
import ./account { joined, signed_in }
import ./characters
import ./main { play }
import ./meetings { east_rhymes, open_round, pasted }
import ./overview
import ./round_views
import ./scenes { add_character, enter, id_of_character, study, withdraw, word_of }

with scenarios

// Each listed word, from the oldest.
fn words(viewer: TestClient) -> List<Text> {
  all = viewer.send(Server.overview.list()).characters
  all.reversed().map(listed => "{listed.word.glyph} {listed.word.meaning}")
}

test "a listed word joins a round as it is, and the others are added" {
  play(() => {
    ed = joined("ed", :editor)
    east = ed.send(Server.characters.add(word_of("東", "East"), "德紅切"))
    _ = open_round(ed, east_rhymes)
    expect words(ed) == ["東 East", "同 same", "弓 bow", "風 wind", "中 middle", "空 empty"]
    expect ed.send(Server.characters.one(east)).sources == "德紅切"

    // In another period it's another word.
    _ = signed_in("admin").send(Server.rounds.open("東部", :old_chinese, pasted(["東→east"])))
    expect words(ed).size == 7
  })
}

test "a refusal names every bad line, and nothing is saved" {
  play(() => {
    ed = joined("ed", :editor)
    _ = open_round(ed, east_rhymes)
    expect open_round(ed, ["江→river", "", "東→East", "東西→things", "江→river"]) fails e
      and e.message.lines() == [
        "Line 3: 東 “East” is in another round.",
        "Line 4: Its first cell isn't one Chinese character.",
        "Line 5: It repeats line 1.",
      ]
    expect words(ed).size == 6 and ed.send(Server.round_views.list()).rounds.size == 1
  })
}

test "a line has to be a word that could be added, with no reading or edition" {
  play(() => {
    group = study(["k ang 平"])
    group.publish(:whole, "")
    withdraw(group.scholars[0], group.id, "k ang 平")
    enter(group.scholars[0], add_character(group.editor, "馬", "horse"), "m a 上")
    lines: List<Str> = [
      "岡→ridge",
      "馬→horse",
      "江",
      "江→river→",
      "江 →river",
      "江→\u{fffc}",
      "樂→joy",
      "\u{f914}→JOY ",
    ]
    expect open_round(group.editor, lines) fails e
      and e.message.lines() == [
        "Line 1: 岡 “ridge” already has an edition.",
        "Line 2: 馬 “horse” already has a reading.",
        "Line 3: It needs 2 cells, a character and its meaning, but has 1.",
        "Line 4: It needs 2 cells, a character and its meaning, but has 3.",
        "Line 5: Its first cell isn't one Chinese character.",
        "Line 6: It has no meaning.",
        "Line 8: It repeats line 7.",
      ]
    expect open_round(group.editor, ["江→{"義".repeat(61)}"]) fails long
      and long.message == "Line 1: Its meaning is over 60 characters."
  })
}

fn many_lines(count: Size) -> Text { List.filled_by(count, i => "東\tsense {i}\n\n").join("") }

test "a round has 1 to 200 lines, and a title of 1 to 60 characters" {
  expect Title.of(each("", " ", "韻".repeat(61))) is none and Title.of("韻".repeat(60)) is not none
  play(() => {
    ed = joined("ed", :editor)
    for count in [0, 201] {
      expect ed.send(Server.rounds.open("東韻", :middle_chinese, many_lines(count))) fails e
        and e.message == "Paste 1 to 200 lines. This has {count}."
    }

    expect ed.send(Server.rounds.open("\u{fffc}", :middle_chinese, many_lines(1))) fails e
      and e.field == "title"
    _ = ed.send(Server.rounds.open("東韻", :middle_chinese, many_lines(200)))
    expect words(ed).size == 200
  })
}

test "of a word that older data lists twice, the older joins, unless either is in use" {
  var db = State {}
  for id in ["a", "b"] {
    db.characters.insert(id, Character { word: word_of(), sources: "" })
  }

  lines = paste.lines("岡\tridge")
  expect read_joiners(db, :middle_chinese, lines) == [Joiner.listed("a")]
  db.places.insert("b", Place { round_id: "earlier", position: 0 })
  expect read_joiners(db, :middle_chinese, lines) fails _
}

test "removing a character takes it out of its round, and an emptied round goes" {
  play(() => {
    ed = joined("ed", :editor)
    _ = add_character(ed, "弓", "bow")  // It's the oldest, but is pasted last.
    id = open_round(ed, east_rhymes[..3])
    if each(false, true) { ed.send(Server.rounds.close(id)) }
    ed.send(Server.characters.remove(id_of_character(ed, "同")))
    expect ed.send(Server.round_views.one(id)).characters.map(it => it.word.glyph) == ["東", "弓"]
    for glyph in ["東", "弓"] {
      ed.send(Server.characters.remove(id_of_character(ed, glyph)))
    }

    expect ed.send(Server.round_views.list()).rounds.is_empty()
    expect ed.send(Server.rounds.close(id)) fails e and e.kind is :not_found
  })
}
