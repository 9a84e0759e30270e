import test_tabs { open_tab }
import server/scenarios { TestClient, anonymous, checkpoint, start }
import ./account { mailed_code, signed_in }
import ./main { play }
import ./people
import ./reset

// Returns someone whom the admin has invited, and their account's id.
pub fn invited(name: Str, role: Role = :member) -> (TestClient, Text) {
  (admin, since) = (signed_in("admin"), checkpoint())
  admin.send(Server.people.invite(name, "{name}@example.com", role))
  anonymous().send(Server.reset.set_password(mailed_code(name, since), "a-password"))
  (signed_in(name), id_of_account(admin, name))
}

fn id_of_account(staff: TestClient, name: Str) -> Text {
  everyone = staff.send(Server.people.list())
  copy (everyone.first_where(it => it.email == "{name}@example.com") else panic("not listed")).id
}

test "an admin invites a scholar, makes them the editor, and disables them"
    with scenarios, test_tabs {
  play(() => {
    (office, since) = (signed_in("admin").open_tab("/account"), checkpoint())
    office.click("People")
    office.type("Their name", "ann")
    office.type("Their email", "ann@example.com")
    office.type("Their role", "Scholar")
    office.click("Invite")
    anonymous().send(Server.reset.set_password(mailed_code("ann", since), "a-password"))

    ann = signed_in("ann")
    expect ann.send(Server.account.me()).role is :scholar
    office.click("Change ann")
    office.click("Make editor")
    expect ann.send(Server.account.me()).role is :editor
    office.click("Change ann")
    office.click("Disable")
    expect ann.send(Server.account.me()) fails e and e.kind is :signed_out
  })
}

test "an editor can't invite a voter, give a role or disable anyone" with scenarios {
  play(() => {
    ((ann, _), _) = (invited("ann", :editor), invited("bo", :scholar))
    inviting = Server.people.invite("cy", "cy@example.com", :scholar)
    expect ann.send(inviting) fails e and e.kind is :forbidden
    for person in signed_in("admin").send(Server.people.list()) {
      expect ann.send(Server.people.set_disabled(person.id, true)) fails e and e.kind is :forbidden
      expect ann.send(Server.people.set_role(person.id, :member)) fails e and e.kind is :forbidden
    }
  })
}

test "an admin can disable another, even the first, but not themselves" with scenarios {
  play(() => {
    ((ann, ann_id), first) = (invited("ann", :admin), signed_in("admin"))
    ann.send(Server.people.set_disabled(id_of_account(ann, "admin"), true))
    expect first.send(Server.people.list()) fails e and e.kind is :signed_out
    expect ann.send(Server.people.set_disabled(ann_id, true)) fails e and e.kind is :forbidden
  })
}

test "each admin that the settings add gets a name of their own" with scenarios {
  play(() => {
    for name in ["second", "third"] { start(["ADMIN_EMAIL={name}@example.com"]) }
    names = signed_in("third").send(Server.people.list()).map(person => person.name)
    expect names.sorted() == ["Admin", "Admin 2", "Admin 3"]
  })
}
