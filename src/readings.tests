import server/scenarios { anonymous }
import ./account { joined, signed_in }
import ./characters
import ./main { play }
import ./people { invited }
import ./scenes { add_character, enter, proposal_of, spellings, withdraw }

with scenarios

test "a scholar has one reading of a character, and changes only their own" {
  play(() => {
    editor = joined("ed", :editor)
    (id, other_id) = (add_character(editor), add_character(editor, "東"))
    (ann, bo) = (joined("ann", :scholar), joined("bo", :scholar))
    enter(ann, id, "k ang 平")
    enter(ann, other_id, "t uwng 平")
    enter(bo, id, "g ang 平")
    enter(ann, id, "g ang 平")
    expect spellings(editor, id) == ["ann: g ang 平", "bo: g ang 平"]
    withdraw(ann, id, "g ang 平")
    expect spellings(editor, id) == ["bo: g ang 平"]
    expect spellings(editor, other_id) == ["ann: t uwng 平"]
  })
}

test "nobody but a scholar can enter, alter or withdraw a reading" {
  play(() => {
    editor = joined("ed", :editor)
    (id, anns) = (add_character(editor), proposal_of("k ang 平"))
    enter(joined("ann", :scholar), id, "k ang 平")
    altering = Server.readings.save(id, Edit.of(some(anns), some(proposal_of("g ang 平"))))
    for other in [copy editor, signed_in("admin"), joined("mei")] {
      expect enter(other, id, "g ang 平") fails e and e.kind is :forbidden
      expect other.send(altering) fails e and e.kind is :forbidden
      expect withdraw(other, id, "k ang 平") fails e and e.kind is :forbidden
    }

    expect anonymous().send(altering) fails e and e.kind is :signed_out
    expect editor.send(Server.characters.remove(id)) fails e
      and e.message.contains("can't be removed")
    expect spellings(editor, id) == ["ann: k ang 平"]
  })
}

test "a reading still counts after its scholar is demoted or disabled" {
  play(() => {
    (admin, (ann, ann_id)) = (signed_in("admin"), invited("ann", :scholar))
    id = add_character(admin)
    enter(ann, id, "k ang 平")
    admin.send(Server.people.set_role(ann_id, :member))
    expect enter(ann, id, "g ang 平") fails e and e.kind is :forbidden
    admin.send(Server.people.set_disabled(ann_id, true))
    expect admin.send(Server.people.withdraw(ann_id)) fails _
    expect spellings(admin, id) == ["ann: k ang 平"]
  })
}

test "a screen that's behind can't overwrite, withdraw, or vote on a removed character" {
  play(() => {
    (editor, ann) = (joined("ed", :editor), joined("ann", :scholar))
    (id, gone) = (add_character(editor), add_character(editor, "東"))
    enter(ann, id, "k ang 平")
    stale = proposal_of("g ang 平")
    expect ann.send(Server.readings.save(id, Edit.of(none, some(stale)))) fails e
      and e.code == "changed_elsewhere"
    expect withdraw(ann, id, "g ang 平") fails e and e.code == "changed_elsewhere"
    editor.send(Server.characters.remove(gone))
    expect ann.send(Server.readings.save(gone, Edit.of(none, some(stale)))) fails e
      and e.kind is :not_found
  })
}
