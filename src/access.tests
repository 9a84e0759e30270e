import calls { Edit, Seen }
import server/access_test { Customer }
import server/scenarios { Reply, TestClient, anonymous }
import server/two_worlds
import ../share/count { reading_of }
import ../share/reading { Ballot, Evidence }
import ./account { joined, signed_in }
import ./characters
import ./main { play }
import ./meetings { Meeting, open_round, pasted, typed }
import ./people { invited }
import ./publishing { Docket }
import ./readings
import ./rounds
import ./scenes {
  add_character, enter, id_of_character, proposal_of, publish_as, withdraw, word_of,
}
import ./worksheet

// This finds each export by itself, and fails if a user can see or change what's another's, or use
// what's only for admins. What the whole group is meant to share is listed.
test "each route keeps users apart" with scenarios {
  set_time_limit(5m)
  access_test.run(play, set_up_users, [
    :shared("/_calls/reset/*"),
    :shared("/_calls/overview/list"),
    :shared("/_calls/characters/one"),
    :shared("/_calls/readings/awaited"),
    :shared("/_calls/handbook/*"),
    :shared("/_calls/round_views/*"),
    :shared("/_calls/agenda/items"),
    :shared_input("/_calls/readings/*", "id"),   // It's a character's id, and not a reading's.
    :shared_input("/_calls/worksheet/*", "id"),  // It's a round's id.
  ])
}

// The test above lets a `:shared` route send anything. This one plays a scene twice, changing only
// a secret, and fails if any route then sends an outsider something different.
test "only an admin can tell what a member's email address is" with scenarios {
  set_time_limit(5m)
  two_worlds.run(play, worlds => {
    (admin, (bo, _)) = (signed_in("admin"), invited("bo"))
    _ = worlds.secretly_either(
      owner: admin,
      outsiders: [bo, anonymous()],
      () => admin.post_call(Server.people.invite("Ann", "ann@example.com", :member)),
      () => admin.post_call(Server.people.invite("Ann", "amy@example.com", :member)),
    )
    try_to_add([bo, anonymous()])
  })
}

test "a member can't tell that an unpublished character has a reading" with scenarios {
  set_time_limit(5m)
  two_worlds.run(play, worlds => {
    (id, ann, mei) = (add_character(signed_in("admin")), joined("ann", :scholar), joined("mei"))
    entering = Server.readings.save(id, Edit.of(none, some(proposal_of("k ang 平"))))
    _ = worlds.secretly(owner: ann, outsiders: [mei, anonymous()], () => ann.post_call(entering))
    try_to_add([mei, anonymous()])
  })
}

test "a member can't tell what an unpublished reading is, with another character published"
    with scenarios {
  set_time_limit(5m)
  two_worlds.run(play, worlds => {
    (admin, ann, mei) = (signed_in("admin"), joined("ann", :scholar), joined("mei"))
    (published_id, id) = (add_character(admin, "東", "east"), add_character(admin))
    enter(ann, published_id, "t ung 平")
    publish_as(admin, published_id, :whole, "")
    _ = worlds.secretly_either(
      owner: ann,
      outsiders: [mei, anonymous()],
      () => ann.post_call(Server.readings.save(id, Edit.of(none, some(proposal_of("t ung 平"))))),
      () => ann.post_call(Server.readings.save(id, Edit.of(none, some(proposal_of("k ang 上"))))),
    )
    try_to_add([mei, anonymous()])
  })
}

// In one world Ann agrees with Bo. In the other they're tied, on spellings that look alike.
test "nobody else can tell what a sealed reading or its evidence says" with scenarios {
  set_time_limit(5m)
  two_worlds.run(play, except: ["POST /_calls/rounds/close"], worlds => {
    (admin, ed, bo) = (signed_in("admin"), joined("ed", :editor), joined("bo", :scholar))
    ((ann, ann_id), mei) = (invited("ann", :scholar), joined("mei"))
    published_id = add_character(ed)
    enter(bo, published_id, "k ang 平")
    publish_as(ed, published_id, :whole, "")
    past = Meeting(ed, [bo], ["江→river", "光→light"])
    enter(bo, past.character("江"), "k æwŋ 平")
    past.close()
    round_id = open_round(ed, ["空→empty", "同→same"])
    (shared_id, lone_id) = (id_of_character(ed, "空"), id_of_character(ed, "同"))
    enter(bo, shared_id, "k' uwŋ 平")
    _ = worlds.secretly_either(
      owner: ann,
      outsiders: [bo, ed, admin, mei, anonymous()],
      () => enter_both(ann, shared_id, lone_id, "k' uwŋ 平", ""),
      () => enter_both(ann, shared_id, lone_id, "k’ uŋ 去", "苦紅切"),
    )

    guess = Ballot {
      scholar_id: ann_id,
      scholar: "ann",
      reading: reading_of("k' uwŋ 平"),
      evidence: "",
    }

    seen = Seen.of(Docket { ballots: [guess], edition_count: 0 })
    for outsider in [bo, ed, admin, mei, anonymous()] {
      _ = outsider.post_call(Server.publishing.publish(lone_id, seen, :whole, ""))
      _ = outsider.post_call(Server.characters.add(word_of("同", "same"), ""))
      _ = outsider.post_call(Server.rounds.open("Again", :middle_chinese, pasted(["同→same"])))
      _ = outsider.post_call(Server.rounds.take_out(round_id, shared_id))
      _ = outsider.post_call(past.publishing(["江"]))
      _ = outsider.post_call(past.taking_out("江"))
    }
  })
}

fn enter_both(
  scholar: TestClient,
  first_id: Str,
  second_id: Str,
  spelled: Str,
  evidence: Evidence,
) -> Reply {
  enter(scholar, first_id, spelled, evidence)
  change = Edit.of(none, some(proposal_of(spelled, evidence)))
  scholar.post_call(Server.readings.save(second_id, change))
}

test "a member can't tell that a character is in a round" with scenarios {
  set_time_limit(5m)
  two_worlds.run(play, worlds => {
    (admin, mei) = (signed_in("admin"), joined("mei"))
    _ = add_character(admin)
    opening = Server.rounds.open("唐韻", :middle_chinese, pasted(["岡→ridge"]))
    _ = worlds.secretly(owner: admin, outsiders: [mei, anonymous()], () => admin.post_call(opening))
    try_to_add([mei, anonymous()])
  })
}

// two_worlds can't make up a Chinese character, so its scenes make this call for it.
fn try_to_add(outsiders: [TestClient]) {
  for outsider in outsiders {
    expect add_character(outsider) fails e and e.kind is :forbidden | :signed_out
    expect open_round(outsider, ["岡→ridge"]) fails e and e.kind is :forbidden | :signed_out
  }
}

// This is called for each of two users, on one server. If the test can't make an export work, it
// prints a line to add here, and a release waits for that.
fn set_up_users(name: Str) -> Customer {
  (user, signed_out, admin) = (joined(name, :scholar), joined("old-{name}"), signed_in("admin"))
  expect signed_out.post("/_calls/sign_out", "").status() == 204
  (editor, (leaver, leaver_id)) = (joined("editor-{name}", :editor), invited("left-{name}", :admin))
  id = add_character(editor, "岡", "ridge of {name}")
  enter(user, id, "k ang 平")
  withdraw(user, id, "k ang 平")
  enter(user, id, "k ang 平")
  _ = editor.send(Server.characters.set_sources(id, Edit.of("", "古郎切")))
  meeting = Meeting(editor, [user], ["東→east of {name}"])
  _ = user.send(Server.worksheet.read_paste(meeting.id, pasted(["東→east of {name}→t→uŋ→平"])))
  user.send(meeting.saving([("東", typed("t|uŋ|平|{name} says so"))]))
  meeting.close()
  publishing_together = meeting.publishing(["東"])
  publish_as(editor, id, :whole, "")
  editor.send(publishing_together)
  Customer {
    people: [user],
    staff: [copy admin, copy editor],  // They may see every user's data.
    staff_only: [
      "/_calls/people/*", "/_calls/characters/add", "/_calls/characters/set_sources",
      "/_calls/characters/remove", "/_calls/publishing/publish", "/_calls/rounds/open",
      "/_calls/rounds/close", "/_calls/rounds/take_out", "/_calls/agenda/publish_together",
    ],
    refused: [(signed_out, "/_calls/account/me"), (editor, "/_calls/people/*")],
    leavers: [(leaver, admin.new_call(Server.people.set_disabled(leaver_id, true)))],
  }
}
