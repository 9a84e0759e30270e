// Several people acting at once, and a server that crashes.
import calls { Edit, Seen }
import tasks
import server/scenarios { kill, start }
import ./account { joined }
import ./characters
import ./main { play }
import ./publishing
import ./readings
import ./scenes { docket, paradox, proposal_of, spellings, study }

with scenarios

test "five scholars who change their readings at once are all counted" {
  set_time_limit(2m)
  play(() => {
    group = study(paradox)
    simulate(only: [], () => {
      replies = tasks.map_index(5, i => {
        change = Edit.of(some(proposal_of(paradox[i])), some(proposal_of("h ang {i}")))
        group.scholars[i].post_call(Server.readings.save(group.id, change))
      })

      expect replies.all(reply => reply.status() == 200)
    })

    expect spellings(group.editor, group.id)
      == ["ann: h ang 0", "bo: h ang 1", "cy: h ang 2", "di: h ang 3", "eve: h ang 4"]
  })
}

test "of two editors who publish different readings at once, just one succeeds" {
  set_time_limit(2m)
  play(() => {
    (group, rival) = (study(paradox), joined("flo", :editor))
    seen = Seen.of(docket(rival, group.id))
    simulate(only: [], () => {
      replies = tasks.map_index(2, i => match i {
        0 => group.editor.post_call(Server.publishing.publish(group.id, seen, :whole, "Mine."))
        else => rival.post_call(Server.publishing.publish(group.id, seen, :assembled, "No, mine."))
      })

      expect replies.count(reply => reply.status() == 200) == 1
    })

    expect group.editions().size == 1
  })
}

test "an edition that races a change of reading has what the editor saw, or is refused" {
  set_time_limit(2m)
  play(() => {
    group = study(["k ang 平"])
    seen = docket(group.editor, group.id)
    change = Edit.of(some(proposal_of("k ang 平")), some(proposal_of("g ang 平")))
    replies = simulate(only: [], () => tasks.map_index(2, i => match i {
      0 => group.scholars[0].post_call(Server.readings.save(group.id, change))
      else => group.editor.post_call(Server.publishing.publish(group.id, Seen.of(seen), :whole, ""))
    }))

    expect spellings(group.editor, group.id) == ["ann: g ang 平"]
    if replies[1].status() == 200 {
      expect group.editions().map(edition => edition.ballots) == [seen.ballots]
    } else {
      expect replies[1].contains("changed_elsewhere") and group.editions().is_empty()
    }
  })
}

test "a first reading and its character's removal can't both succeed" {
  set_time_limit(2m)
  play(() => {
    (group, ann) = (study([]), joined("ann", :scholar))
    entering = Server.readings.save(group.id, Edit.of(none, some(proposal_of("k ang 平"))))
    simulate(only: [], () => {
      replies = tasks.map_index(2, i => match i {
        0 => ann.post_call(entering)
        else => group.editor.post_call(Server.characters.remove(group.id))
      })

      expect replies.count(reply => reply.status() == 200) == 1
    })
  })
}

test "an edition is saved whole and once, even if the server crashes or its disk fails" {
  set_time_limit(5m)
  play(() => {
    group = study(["k ang 平", "g ang 平"])
    seen = docket(group.editor, group.id)
    publishing = Server.publishing.publish(group.id, Seen.of(seen), :unresolved, "It's a tie.")
    same_call = group.editor.with_header("idempotency-key", "first-edition")
    _ = simulate(() => same_call.post_call(publishing))
    same_call.send(publishing)
    kill()
    start([])
    expect group.editions().map(edition => edition.ballots) == [seen.ballots]
  })
}
