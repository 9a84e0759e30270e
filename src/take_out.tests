// Taking a character out of a round.
import server/scenarios { kill, start }
import ./account { joined, signed_in }
import ./agenda
import ./characters
import ./handbook
import ./main { play }
import ./meetings { meeting_with_stray, open_round }
import ./round_views
import ./scenes { enter, publish_as, spellings, withdraw }

with scenarios

test "a scholar or a member can't take a character out, and an admin can" {
  play(() => {
    meeting = meeting_with_stray()
    for other in [meeting.scholars[0], joined("mei")] {
      expect other.send(meeting.taking_out("風")) fails e and e.kind is :forbidden
    }

    expect meeting.glyphs() == "東江同弓風"
    _ = signed_in("admin").send(meeting.taking_out("風"))
    expect meeting.glyphs() == "東江同弓"
  })
}

test "a character joins a later round with its sources, and its old round can't take it from there" {
  play(() => {
    meeting = meeting_with_stray()
    ed = meeting.editor
    expect not ed.send(meeting.taking_out("江"))
    later = meeting.another(["江→river"])
    expect ed.send(meeting.taking_out("江")) fails e and e.message.contains("already left")
    expect meeting.glyphs() == "東同弓風" and later.glyphs() == "江"

    expect ed.send(later.taking_out("江"))
    expect ed.send(Server.round_views.list()).rounds.map(round => round.id) == [meeting.id]
    expect ed.send(later.taking_out("江")) fails e and e.message.contains("already left")
    dossier = ed.send(Server.characters.one(meeting.character("江")))
    expect dossier.round is none and dossier.sources == "廣韻 古雙切"
  })
}

test "a character that has been removed has already left" {
  play(() => {
    meeting = meeting_with_stray()
    outdated = meeting.taking_out("江")
    meeting.editor.send(Server.characters.remove(meeting.character("江")))
    expect meeting.editor.send(outdated) fails e and e.message.contains("already left")
  })
}

test "a sealed reading keeps its character in the round, until it's withdrawn or the round closes" {
  play(() => {
    meeting = meeting_with_stray()
    (ed, same) = (meeting.editor, meeting.character("同"))
    for keeper in [ed, signed_in("admin")] {
      expect keeper.send(meeting.taking_out("同")) fails e
        and e.message
          == "同 “same” has a sealed reading, so it can't be taken out until the round is closed."
      expect keeper.send(Server.characters.one(same)).ballots is none
    }

    withdraw(meeting.scholars[0], same, "d uwŋ 平")
    _ = ed.send(meeting.taking_out("同"))
    meeting.close()
    _ = ed.send(meeting.taking_out("東"))
    expect meeting.glyphs() == "江弓風"
    expect spellings(ed, meeting.character("東")) == ["s1: t uwŋ 平", "s2: t uwŋ 平"]
  })
}

test "once it's out of its closed round, an unread character joins a later one, and no other does" {
  play(() => {
    meeting = meeting_with_stray()
    ed = meeting.editor
    _ = ed.send(meeting.taking_out("江"))
    meeting.close()
    expect open_round(ed, ["風→wind"]) fails e
      and e.message == "Line 1: 風 “wind” is in another round."
    _ = ed.send(meeting.taking_out("風"))
    expect ed.send(Server.agenda.items(meeting.id)).map(it => it.word.glyph) == ["東", "同", "弓"]
    _ = open_round(ed, ["風→wind"])

    publish_as(ed, meeting.character("東"), :whole, "")
    for glyph in ["東", "同"] { _ = ed.send(meeting.taking_out(glyph)) }
    expect open_round(ed, ["東→east", "同→same"]) fails e
      and e.message.lines()
        == ["Line 1: 東 “east” already has an edition.", "Line 2: 同 “same” already has a reading."]
  })
}

test "taking a published character out leaves the handbook as it was, and lasts through a restart" {
  play(() => {
    meeting = meeting_with_stray()
    (ed, mei, east) = (meeting.editor, joined("mei"), meeting.character("東"))
    enter(meeting.scholars[2], meeting.character("弓"), "k juwŋ 平")
    meeting.close()
    for glyph in ["江", "風", "同"] { _ = ed.send(meeting.taking_out(glyph)) }
    ed.send(meeting.publishing(["東", "弓"]))
    (leaf, sheet) = (mei.send(Server.handbook.leaf(1)), mei.send(Server.handbook.sheet()))
    expect leaf.total == 2
    _ = ed.send(meeting.taking_out("東"))
    expect mei.send(Server.handbook.leaf(1)) == leaf and mei.send(Server.handbook.sheet()) == sheet

    kill()
    start([])
    dossier = ed.send(Server.characters.one(east))
    expect meeting.glyphs() == "弓" and dossier.round is none
    expect dossier.editions.map(edition => edition.number) == [1]
  })
}
