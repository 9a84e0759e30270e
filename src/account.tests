// Scenes get their users from `signed_in`, and from `invited` in people.tests.
import test_tabs { BrowserTab, open_tab }
import server/scenarios { Checkpoint, TestClient, anonymous, as_user, becomes_true, last_as_reply }
import ./main { play }
import ./people { invited }
import ./reset

pub fn joined(name: Str, role: Role = :member) -> TestClient { invited(name, role).0 }

// Returns the code in the newest mail to them, which starts with that or with a link that ends in
// it.
pub fn mailed_code(name: Str, since: Checkpoint) -> Text {
  to_them: Text = "MAIL {name.lower_ascii()}@example.com"
  expect becomes_true(20s, () => not since.outgoing_calls(to_them).is_empty())
  line = copy last_as_reply(since.outgoing_calls(to_them)).body.lines()[0]
  Text(line.cut('#').1 else line)
}

// The settings in `play` add an admin, who is `signed_in("admin")`.
pub fn signed_in(name: Str) -> TestClient {
  signing_in = Server.account.sign_in("{name}@example.com", "a-password")
  as_user(name).with_login(anonymous().post_call(signing_in))
}

pub fn sign_in_by_form(tab: BrowserTab, name: Str, password: Str) {
  tab.type("Email", "{name}@example.com")
  tab.type("Password", password)
  tab.click("Sign in")
}

test "signing in takes the right password, which its owner can change" with scenarios, test_tabs {
  play(() => {
    (_, tab) = (joined("ann"), open_tab("/"))
    sign_in_by_form(tab, "ann", "a-wrong-one")
    expect tab.is_visible("Those details don't match an account.")
    sign_in_by_form(tab, "ann", "a-password")
    tab.visit("/account")
    tab.type("Current password", "a-password")
    tab.type("New password", "another-password")
    tab.click("Change password")
    expect tab.is_visible("Your password has been changed.")
  })
}

test "nobody signs in without an invitation" with scenarios {
  play(() => {
    anonymous().send(Server.reset.send_link("bo@example.com"))
    expect anonymous().send(Server.reset.set_password("a-guess", "a-password")) fails _
    expect anonymous().send(Server.account.sign_in("bo@example.com", "a-password")) fails _
  })
}

test "someone can change their name, but not to another person's" with scenarios, test_tabs {
  play(() => {
    (ann, _) = (joined("ann"), joined("bo"))
    tab = ann.open_tab("/account")
    tab.type("Your name", " BO")
    tab.click("Change name")
    expect tab.is_visible("Someone else in the group has that name.")
    tab.type("Your name", "林安")
    tab.click("Change name")
    expect ann.send(Server.account.me()).name == "林安"
  })
}

test "an invisible character or another kind of space doesn't make a name different"
    with scenarios {
  play(() => {
    (ann, bo, admin) = (joined("ann"), joined("bo"), signed_in("admin"))
    _ = ann.send(Server.account.rename(Edit.of("ann", "Ann Lin")))
    for double in [
      "Ann Lin\u{200b}",
      "A\u{200b}nn Lin",
      "Ann  Lin",
      "Ann\u{a0}Lin",
      "Ann Lin\u{2800}",
    ] {
      name = UserName.of(double) else panic("it's a name")
      expect bo.send(Server.account.rename(Edit.of("bo", name))) fails e
        and e.message.contains("has that name")
      expect admin.send(Server.people.invite(name, "cy@example.com", :scholar)) fails e
        and e.message.contains("has that name")
    }
  })
}

test "nobody can take a name that's drawn as a colleague's, or that garbles the text after it"
    with scenarios {
  play(() => {
    (_, bo) = (joined("ann"), joined("bo"))
    name: UserName = each("\u{202e}nna", "an\u{200a}n", "\u{430}nn", "bo\u{202e}")
    expect bo.send(Server.account.rename(Edit.of("bo", name))) fails e and e.kind is :invalid
  })
}

// Whether bo can have this name, in a group with Ann.
fn is_accepted(text: Str) -> Bool {
  var db = State {}
  db.names.insert("ann", "Ann")
  set_name(edit db, "bo", UserName.of(text) else panic("it's a name")) catch _ { return false }
  db.names.get("bo") == text
}

test "a name's only invisible characters are plain spaces, and those that shape its letters" {
  var wrong = List<Text>()
  for code in 0..0xf0000 {
    char = Char.of(code) else continue
    if not is_invisible(char) { continue }
    is_space = code is 0x20 | 0xa0 | 0x3000
    shapes_letters = code is 0x200c | 0x200d | 0xfe00..=0xfe0f | 0xe0100..=0xe01ef
    if is_accepted("An{char}n") != is_space { wrong.push(code.hex(4)) }
    if is_accepted("葛{char}安") != (is_space or shapes_letters) { wrong.push(code.hex(4)) }
  }

  expect wrong.first() is none
}
