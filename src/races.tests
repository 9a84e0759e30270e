// Several people acting at once, and a server that crashes.
import calls { Edit, Seen }
import tasks
import server/scenarios { kill, start }
import ./account { joined }
import ./characters
import ./main { play }
import ./meetings { Meeting, east_rhymes, new_meeting, pasted, typed }
import ./overview
import ./publishing
import ./readings
import ./round_views
import ./rounds
import ./scenes { docket, paradox, proposal_of, spellings, study }

with scenarios

test "five scholars who change their readings at once are all counted" {
  set_time_limit(2m)
  play(() => {
    group = study(paradox)
    simulate(only: [], () => {
      replies = tasks.map_index(5, i => {
        change = Edit.of(some(proposal_of(paradox[i])), some(proposal_of("h ang {i}")))
        group.scholars[i].post_call(Server.readings.save(group.id, change))
      })

      expect replies.all(reply => reply.status() == 200)
    })

    expect spellings(group.editor, group.id)
      == ["ann: h ang 0", "bo: h ang 1", "cy: h ang 2", "di: h ang 3", "eve: h ang 4"]
  })
}

test "of two editors who publish different readings at once, just one succeeds" {
  set_time_limit(2m)
  play(() => {
    (group, rival) = (study(paradox), joined("flo", :editor))
    seen = Seen.of(docket(rival, group.id))
    simulate(only: [], () => {
      replies = tasks.map_index(2, i => match i {
        0 => group.editor.post_call(Server.publishing.publish(group.id, seen, :whole, "Mine."))
        else => rival.post_call(Server.publishing.publish(group.id, seen, :assembled, "No, mine."))
      })

      expect replies.count(reply => reply.status() == 200) == 1
    })

    expect group.editions().size == 1
  })
}

test "an edition that races a change of reading has what the editor saw, or is refused" {
  set_time_limit(2m)
  play(() => {
    group = study(["k ang 平"])
    seen = docket(group.editor, group.id)
    change = Edit.of(some(proposal_of("k ang 平")), some(proposal_of("g ang 平")))
    replies = simulate(only: [], () => tasks.map_index(2, i => match i {
      0 => group.scholars[0].post_call(Server.readings.save(group.id, change))
      else => group.editor.post_call(Server.publishing.publish(group.id, Seen.of(seen), :whole, ""))
    }))

    expect spellings(group.editor, group.id) == ["ann: g ang 平"]
    if replies[1].status() == 200 {
      expect group.editions().map(edition => edition.ballots) == [seen.ballots]
    } else {
      expect replies[1].contains("changed_elsewhere") and group.editions().is_empty()
    }
  })
}

test "a first reading and its character's removal can't both succeed" {
  set_time_limit(2m)
  play(() => {
    (group, ann) = (study([]), joined("ann", :scholar))
    entering = Server.readings.save(group.id, Edit.of(none, some(proposal_of("k ang 平"))))
    simulate(only: [], () => {
      replies = tasks.map_index(2, i => match i {
        0 => ann.post_call(entering)
        else => group.editor.post_call(Server.characters.remove(group.id))
      })

      expect replies.count(reply => reply.status() == 200) == 1
    })
  })
}

test "an edition is saved whole and once, even if the server crashes or its disk fails" {
  set_time_limit(5m)
  play(() => {
    group = study(["k ang 平", "g ang 平"])
    seen = docket(group.editor, group.id)
    publishing = Server.publishing.publish(group.id, Seen.of(seen), :unresolved, "It's a tie.")
    same_call = group.editor.with_header("idempotency-key", "first-edition")
    _ = simulate(() => same_call.post_call(publishing))
    same_call.send(publishing)
    kill()
    start([])
    expect group.editions().map(edition => edition.ballots) == [seen.ballots]
  })
}

test "scholars who save their worksheets at once, as the round is closed, are all counted" {
  set_time_limit(3m)
  play(() => {
    meeting = new_meeting(scholar_count: 3)
    saving = meeting.saving([("東", typed("t|uŋ|平|")), ("同", typed("d|uŋ|平|"))])
    simulate(only: [], () => {
      replies = tasks.map_index(4, i => match i {
        3 => meeting.editor.post_call(Server.rounds.close(meeting.id))
        else => meeting.scholars[i].post_call(saving)
      })

      expect replies.all(reply => reply.status() == 200)
    })

    round = meeting.editor.send(Server.round_views.one(meeting.id))
    expect round.is_closed and round.progress.map(it => it.entered) == [2, 2, 2]
  })
}

test "a round that races a first reading of its word seals it, or else adds nothing" {
  set_time_limit(2m)
  play(() => {
    (group, ann) = (study([]), joined("ann", :scholar))
    entering = Server.readings.save(group.id, Edit.of(none, some(proposal_of("k ang 平"))))
    opening = Server.rounds.open("唐韻", :middle_chinese, pasted(["光→light", "岡→ridge"]))
    replies = simulate(only: [], () => tasks.map_index(2, i => match i {
      0 => ann.post_call(entering)
      else => group.editor.post_call(opening)
    }))

    seals = group.editor.send(Server.overview.list()).characters.map(it => it.is_sealed)
    expect replies[0].status() == 200
    if replies[1].status() == 200 {
      expect seals == [true, true]
    } else {
      expect seals == [false] and replies[1].contains("already has a reading")
    }
  })
}

test "publishing together, as a worksheet is saved, publishes all that the editor saw or nothing" {
  set_time_limit(2m)
  play(() => {
    meeting = new_meeting()
    s1 = meeting.scholars[0]
    s1.send(meeting.saving([("東", typed("t|uŋ|平|")), ("同", typed("d|uŋ|平|"))]))
    meeting.close()
    together = meeting.publishing(["東", "同"])
    saving = meeting.saving([("同", typed("d|uwŋ|平|", was: proposal_of("d uŋ 平")))])
    replies = simulate(only: [], () => tasks.map_index(2, i => match i {
      0 => s1.post_call(saving)
      else => meeting.editor.post_call(together)
    }))

    expect meeting.saved_by(s1) == ["東 t uŋ 平", "同 d uwŋ 平"]
    if replies[1].status() == 200 {
      editions = s1.send(Server.characters.one(meeting.character("同"))).editions
      expect meeting.published() == "東同" and editions[0].reading?.spelled() == "d uŋ 平"
    } else {
      expect meeting.published() == "" and replies[1].contains("同 “same” has changed")
    }
  })
}

test "a worksheet's first reading and its character's leaving an open round can't both succeed" {
  set_time_limit(2m)
  play(() => {
    meeting = new_meeting()
    (saving, taking_out) = (meeting.saving([("東", typed("t|uŋ|平|"))]), meeting.taking_out("東"))
    simulate(only: [], () => {
      replies = tasks.map_index(2, i => match i {
        0 => meeting.scholars[0].post_call(saving)
        else => meeting.editor.post_call(taking_out)
      })

      expect replies.count(reply => reply.status() == 200) == 1
    })

    expect spellings(meeting.editor, meeting.character("東")).is_empty()
  })
}

test "of editors who empty a round at once, one takes out each character, and the round goes" {
  set_time_limit(2m)
  play(() => {
    editors = ["ed", "flo", "gus"].map(name => joined(name, :editor))
    meeting = Meeting(editors[0], [], east_rhymes[..2])
    taking_out = ["東", "同", "東"].map(glyph => meeting.taking_out(glyph))
    simulate(only: [], () => {
      replies = tasks.map_index(3, i => editors[i].post_call(taking_out[i]))
      expect replies.map(reply => reply.status()).sorted() == [200, 200, 404]
      expect replies.count(reply => reply.contains("true")) == 1
    })

    expect meeting.editor.send(Server.round_views.list()).rounds.is_empty()
    expect meeting.editor.send(Server.overview.list()).characters.size == 2
  })
}

type RoundStep = opening | saving | publishing

test "a round's changes are saved whole or not at all, even if the server crashes or its disk fails" {
  set_time_limit(10m)
  step = each(RoundStep.opening, RoundStep.saving, RoundStep.publishing)
  play(() => {
    meeting = new_meeting()
    saving = meeting.saving([("東", typed("t|uŋ|平|")), ("同", typed("d|uŋ|平|"))])
    if step is :publishing {
      meeting.scholars[0].send(saving)
      meeting.close()
    }

    opening = Server.rounds.open("東部", :old_chinese, pasted(east_rhymes[..2]))
    together = meeting.publishing(["東", "同"])
    reply = simulate(() => match step {
      :opening => meeting.editor.post_call(opening)
      :saving => meeting.scholars[0].post_call(saving)
      :publishing => meeting.editor.post_call(together)
    })

    kill()
    start([])
    done = meeting.editor.send(Server.overview.list()).characters.count(it => match step {
      :opening => it.word.period is :old_chinese
      :saving => it.reading_count == 1
      :publishing => it.published is not none
    })

    expect done == 2 or (done == 0 and reply.end is not :status(200))
  })
}
