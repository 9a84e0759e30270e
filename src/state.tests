// These tests break each rule in `State.rules` on purpose. The mutations never do, so nothing else
// would notice if a rule were weakened or removed.
import ../share/count { reading_of }
import ../share/reading { Ballot }

const east = Character {
  word: Word { glyph: "東", meaning: "east", period: :middle_chinese },
  sources: "",
}

const rhymes = Round { title: "東韻", period: :middle_chinese, is_closed: false }
const in_rhymes = Place { round_id: "rhymes", position: 0 }

fn proposal_by(scholar_id: Str, spelled: Str) -> Private<SavedProposal> {
  Private(scholar_id, SavedProposal { reading: reading_of(spelled), evidence: "" })
}

fn ballot_by(name: Str, spelled: Str) -> Ballot {
  Ballot { scholar_id: name, scholar: name, reading: reading_of(spelled), evidence: "" }
}

// Ann and Bo are tied, and this edition says so.
fn fair_edition() -> SavedEdition {
  edition = Edition {
    number: 1,
    ballots: [ballot_by("ann", "t ung 平"), ballot_by("bo", "t ong 平")],
    choice: :unresolved,
    reading: none,
    reason: "It's a tie.",
    editor: "ed",
    published_at: Moment.epoch(),
  }

  SavedEdition { edition, editor_id: "ed" }
}

fn is_allowed(user_id: Str, role: Role, make_edit: fn(edit State)) -> Bool {
  rule_broken_by(user_id, role, make_edit) is none
}

// Returns the name of the first rule that stops this user from making this edit.
fn rule_broken_by(user_id: Str, role: Role, make_edit: fn(edit State)) -> Text? {
  var before = State {}
  before.characters.insert("east", east)
  before.characters.insert("unread", east)
  before.proposals.insert(("east", "ann"), proposal_by("ann", "t ung 平"))
  before.proposals.insert(("east", "bo"), proposal_by("bo", "t ong 平"))
  for name in ["ann", "bo", "ed"] { before.names.insert(name, name) }
  before.editions.insert(("east", 1), fair_edition())
  for (id, round_id) in [("placed", "rhymes"), ("sealed", "next"), ("discussed", "past")] {
    before.characters.insert(id, east)
    before.rounds.insert(round_id, Round { ..rhymes, is_closed: round_id == "past" })
    before.places.insert(id, Place { round_id, position: 0 })
  }

  for id in ["sealed", "discussed"] {
    before.proposals.insert((id, "ann"), proposal_by("ann", "t ung 平"))
    before.proposals.insert((id, "bo"), proposal_by("bo", "t ong 平"))
  }

  var after = copy before, tx = saved_state.fake_tx(user_id, Moment.epoch(), role.rank)
  make_edit(edit after)
  saved_state.run_rules(before, after, edit tx)
  tx.broken_rule.map(broken => "{broken.text()}")
}

test "only an admin can set someone else's name" {
  expect is_allowed("ann", :member, db => db.names.put("ann", "Ann"))
  expect not is_allowed("bo", each(Role.member, Role.editor), db => db.names.put("ann", "Ann"))
  expect is_allowed("bo", :admin, db => db.names.put("ann", "Ann"))
}

test "a character's form, meaning and period don't change" {
  expect is_allowed("ed", :editor, db => db.characters.put("east", Character {
    ..east,
    sources: "德紅切",
  }))

  other = each(
    Word { ..east.word, glyph: "西" },
    Word { ..east.word, meaning: "west" },
    Word { ..east.word, period: :old_chinese },
  )
  expect not is_allowed("ed", :editor, db => db.characters.put("east", Character {
    ..east,
    word: other,
  }))
}

test "only an editor keeps the list of characters" {
  for role in Role.all {
    expect is_allowed("ed", role, db => db.characters.put("again", east))
      == (role is :editor | :admin)
  }
}

test "a character that's in use isn't removed" {
  expect is_allowed("ed", :editor, db => db.characters.remove("unread"))
  expect not is_allowed("ed", :editor, db => db.characters.remove("east"))
}

test "only its scholar enters, alters or removes a reading" {
  (user_id, role) = (each("ann", "bo"), each(Role.member, Role.scholar, Role.editor, Role.admin))
  (is_hers, other) = (user_id == "ann" and role is :scholar, proposal_by("ann", "d ung 平"))
  expect is_allowed(user_id, role, db => db.proposals.put(("unread", "ann"), other)) == is_hers
  expect is_allowed(user_id, role, db => db.proposals.put(("east", "ann"), other)) == is_hers
  expect is_allowed(user_id, role, db => db.proposals.remove(("east", "ann"))) == is_hers
}

test "an edition is never changed or removed" {
  var reworded = fair_edition()
  reworded.edition.reason = "On second thought, it's still a tie."
  expect not is_allowed("ed", :admin, db => db.editions.put(("east", 1), reworded))
  expect not is_allowed("ed", :admin, db => db.editions.remove(("east", 1)))
}

// A bad edition can break several rules, so each test names the one that has to stop it.
fn objection(role: Role = :editor, tamper: fn(edit Edition)) -> Text? {
  var next = fair_edition()
  next.edition.number = 2
  tamper(edit next.edition)
  rule_broken_by("ed", role, db => db.editions.put(("east", 2), next))
}

test "only an editor publishes" {
  expect objection(role: each(Role.editor, Role.admin), _ => {}) is none
  expect objection(role: each(Role.member, Role.scholar), _ => {}) == "only an editor publishes"
}

test "an edition holds every reading as it stood" {
  rule = "an edition holds every reading as it stood"
  expect objection(edition => edition.ballots.clear()) == rule
  expect objection(edition => { edition.ballots[1].reading.final = "ang" }) == rule
  expect objection(edition => { edition.ballots[1].evidence = "A guess." }) == rule
  expect objection(edition => { edition.ballots[1].scholar = "Someone" }) == rule
}

test "an edition follows one of the counts" {
  broken = objection(edition => {
    edition.choice = each(:whole, :assembled, :unresolved)
    edition.reading = reading_of("t ung 平")
  })

  expect broken == "an edition follows one of the counts"
}

test "a character with no readings can't be published, even as unresolved" {
  var empty = fair_edition()
  empty.edition.ballots.clear()
  expect rule_broken_by("ed", :editor, db => db.editions.put(("unread", 1), empty))
    == "an edition follows one of the counts"
}

test "unless the counts agree, there's a reason" {
  expect objection(edition => { edition.reason = " " })
    == "unless the counts agree, there's a reason"
}

test "an edition says who published it, and when" {
  rule = "an edition says who published it, and when"
  expect objection(edition => { edition.editor = "ann" }) == rule
  expect objection(edition => { edition.published_at = Moment.epoch() + 1h }) == rule

  var anns = fair_edition()
  (anns.editor_id, anns.edition.editor, anns.edition.number) = ("ann", "ann", 2)
  expect rule_broken_by("ed", :editor, db => db.editions.put(("east", 2), anns))
    == "only an editor publishes"
}

test "an edition is saved under its own number" {
  expect objection(edition => { edition.number = each(1, 3) })
    == "an edition is saved under its own number"
}

test "editions are numbered from 1, with no gap" {
  var next = fair_edition()
  next.edition.number = each(-1, 0, 3)
  expect rule_broken_by("ed", :editor, db => db.editions.put(("east", next.edition.number), next))
    == "editions are numbered from 1, with no gap"
}

test "a reading is of a listed character" {
  stray = proposal_by("ann", "t ung 平")
  expect rule_broken_by("ann", :scholar, db => db.proposals.put(("west", "ann"), stray))
    == "a reading is of a listed character"
}

test "only an editor keeps the rounds" {
  role = each(Role.member, Role.scholar, Role.editor, Role.admin)
  (is_editor, closed) = (role is :editor | :admin, Round { ..rhymes, is_closed: true })
  expect is_allowed("ed", role, db => db.rounds.put("rhymes", closed)) == is_editor
  expect is_allowed("ed", role, db => db.places.put("unread", in_rhymes)) == is_editor
  expect is_allowed("ed", role, db => db.leave_round("placed")) == is_editor
}

test "a character that's in use doesn't join a round" {
  expect rule_broken_by("ed", :editor, db => db.places.put("east", in_rhymes))
    == "a character that's in use doesn't join a round"
}

test "a character keeps its place until it leaves" {
  moved = each(Place { ..in_rhymes, position: 1 }, Place { ..in_rhymes, round_id: "next" })
  expect rule_broken_by("ed", :editor, db => db.places.put("placed", moved))
    == "a character keeps its place until it leaves"
}

test "a character with a sealed reading doesn't leave" {
  expect is_allowed("ed", :editor, db => db.leave_round(each("placed", "discussed")))
  expect rule_broken_by("ed", :admin, db => db.leave_round("sealed"))
    == "a character with a sealed reading doesn't leave"
}

test "a round's characters are listed" {
  rule = "a round's characters are listed"
  expect rule_broken_by("ed", :editor, db => db.places.put("west", in_rhymes)) == rule
  expect rule_broken_by("ed", :editor, db => db.characters.remove("placed")) == rule
}

test "a round exists just while it has characters" {
  rule = "a round exists just while it has characters"
  nowhere = Place { round_id: "other", position: 0 }
  expect rule_broken_by("ed", :editor, db => db.places.put("unread", nowhere)) == rule
  expect rule_broken_by("ed", :editor, db => db.rounds.put("other", rhymes)) == rule
  expect rule_broken_by("ed", :editor, db => db.rounds.remove("rhymes")) == rule
  emptied = rule_broken_by("ed", :editor, db => {
    db.characters.remove("placed")
    db.places.remove("placed")
  })

  expect emptied == rule
}

test "a round begins open, and changes only by closing" {
  (id, round) = each(
    ("past", rhymes),
    ("rhymes", Round { ..rhymes, period: :old_chinese }),
    ("other", Round { ..rhymes, is_closed: true }),
  )
  expect rule_broken_by("ed", :editor, db => db.rounds.put(id, round))
    == "a round begins open, and changes only by closing"
}

test "a sealed character isn't published" {
  expect is_allowed("ed", :editor, db => db.editions.put(("discussed", 1), fair_edition()))
  expect rule_broken_by("ed", :editor, db => db.editions.put(("sealed", 1), fair_edition()))
    == "a sealed character isn't published"
}
