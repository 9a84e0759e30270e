import calls { Edit }
import server/access_test { Customer }
import server/scenarios { anonymous }
import server/two_worlds
import ./account { joined, signed_in }
import ./characters
import ./main { play }
import ./people { invited }
import ./scenes { add_character }

// This finds each export by itself, and fails if a user can see or change what's another's, or use
// what's only for admins. What the whole group is meant to share is listed.
test "each route keeps users apart" with scenarios {
  set_time_limit(5m)
  access_test.run(play, set_up_users, [
    :shared("/_calls/reset/*"),
    :shared("/_calls/characters/list"),
    :shared("/_calls/characters/one"),
  ])
}

// The test above lets a `:shared` route send anything. This one plays a scene twice, changing only
// a secret, and fails if any route then sends an outsider something different.
test "only an admin can tell what a member's email address is" with scenarios {
  set_time_limit(5m)
  two_worlds.run(play, worlds => {
    (admin, (bo, _)) = (signed_in("admin"), invited("bo"))
    _ = worlds.secretly_either(
      owner: admin,
      outsiders: [bo, anonymous()],
      () => admin.post_call(Server.people.invite("Ann", "ann@example.com", :member)),
      () => admin.post_call(Server.people.invite("Ann", "amy@example.com", :member)),
    )
  })
}

// This is called for each of two users, on one server. If the test can't make an export work, it
// prints a line to add here, and a release waits for that.
fn set_up_users(name: Str) -> Customer {
  (user, signed_out, admin) = (joined(name), joined("old-{name}"), signed_in("admin"))
  expect signed_out.post("/_calls/sign_out", "").status() == 204
  (editor, (leaver, leaver_id)) = (joined("editor-{name}", :editor), invited("left-{name}", :admin))
  id = add_character(editor, "岡", "ridge of {name}")
  _ = user.send(Server.characters.one(id))
  _ = editor.send(Server.characters.set_sources(id, Edit.of("", "古郎切")))
  Customer {
    people: [user],
    staff: [copy admin, copy editor],  // They may see every user's data.
    staff_only: [
      "/_calls/people/*", "/_calls/characters/add", "/_calls/characters/set_sources",
      "/_calls/characters/remove",
    ],
    refused: [(signed_out, "/_calls/account/me"), (editor, "/_calls/people/*")],
    leavers: [(leaver, admin.new_call(Server.people.set_disabled(leaver_id, true)))],
  }
}
