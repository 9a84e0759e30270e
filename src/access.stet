// Who may see and do what. Queries and mutations don't test the user themselves, and get any
// reading or round that they show from these functions. Once `permit` has passed, a mutation may
// look in the tables to see whether its change fits, as in finding a word that's already listed.
import calls
import server/backend { User }
import server/private_rows { Private }
import ../share/edition { Edition }
import ../share/reading { Ballot, Proposal }
import ../share/roles
import ../share/roles { Role }
import ../share/word { Word }
import ./ballot_box
import ./state { Character, Round, SavedProposal, State }

pub type Action = keep_characters | vote | publish | see_unpublished | keep_rounds | see_rounds

// The first row that matches wins.
table refusal(action: Action, role: Role) -> Str? {
  :keep_characters | :editor or :admin => none
  :keep_characters | _                 => "Only an editor can add, change or remove a character."
  :vote            | :scholar          => none
  :vote            | _                 => "Only a scholar can enter or change a reading."
  :publish         | :editor or :admin => none
  :publish         | _                 => "Only an editor can publish."
  :see_unpublished | :member           => "Members see a character's readings once it's published."
  :see_unpublished | _                 => none
  :keep_rounds     | :editor or :admin => none
  :keep_rounds     | _                 => "Only an editor can open, change or close a round."
  :see_rounds      | :member           => "Only scholars and editors can see that."
  :see_rounds      | _                 => none
}

// Queries send the page this answer, so that it offers only what `permit` would allow.
pub fn may(rank: Int, action: Action) -> Bool {
  claim result == match action {
    :keep_characters | :keep_rounds | :publish => is_editor(rank)
    :vote => rank == Role.scholar.rank
    :see_unpublished | :see_rounds => rank == Role.scholar.rank or is_editor(rank)
  }

  refusal(action, roles.with_rank(rank)) is none
}

spec fn is_editor(rank: Int) -> Bool { rank == Role.editor.rank or rank == Role.admin.rank }

pub fn permit(rank: Int, action: Action) {
  if refusal(action, roles.with_rank(rank)) is some(reason) { fail calls.forbidden(reason) }
}

// Everyone in the group sees which characters it's studying. They're by id, oldest first.
pub fn characters(db: State, _user: User) -> List<(Text, Character)> {
  db.characters.all().to_list()
}

pub fn character(db: State, _user: User, id: Str) -> Character {
  db.characters.get(id) else fail calls.not_found("That character isn't on the group's list.")
}

// Whether the user may know who has entered a reading of this character.
fn may_follow(db: State, user: User, id: Str) -> Bool {
  db.editions.count_under(id) > 0 or may(user.role, :see_unpublished)
}

// Returns none if the user may not see this character's readings yet.
pub fn ballots(db: State, user: User, id: Str) -> List<Ballot>? {
  claim if db.is_sealed(id) {
    result is none
  } else if user.role == Role.member.rank {
    (result is none) == (db.editions.count_under(id) == 0)
  } else if user.role == Role.scholar.rank or is_editor(user.role) {
    result is not none
  }

  claim if result is some(all) { all == ballot_box.open(db.proposals, db.names, id) }

  if db.is_sealed(id) or not may_follow(db, user, id) { return none }
  ballot_box.open(db.proposals, db.names, id)
}

// The ids of the scholars who have entered a reading, which a seal doesn't hide.
pub fn entered_by(db: State, user: User, id: Str) -> List<Text>? {
  if not may_follow(db, user, id) { return none }
  db.proposals.all().under(id).keys().map(key => key.1)
}

pub fn own_proposal(db: State, user: User, id: Str) -> Proposal? {
  // This is the only way past a seal, and it gives nothing but the user's own row.
  claim if result is some(found) {
    db.proposals.row((id, user.id))
      == Private(user.id, SavedProposal { reading: found.reading, evidence: found.evidence })
  }

  if not may_follow(db, user, id) { return none }
  stored = try db.proposals.get((id, user.id))
  own = stored.read(private_rows.read_as(user.id)) else panic("it's saved under its owner's id")
  Proposal { reading: own.reading, evidence: own.evidence }
}

// Everyone in the group sees every edition. The newest comes first.
pub fn editions(db: State, _user: User, id: Str) -> List<Edition> {
  claim result.size == db.editions.count_under(id)
  claim every number: Int {
    if db.editions.row((id, number)) is some(saved) { result.has(saved.edition) }
  }

  db.editions.all().under(id).to_list().map(((_, saved)) => saved.edition).reversed()
}

// `State.invariants` keeps the numbers running from 1, so their count is the latest.
pub fn latest_edition(db: State, _user: User, id: Str) -> Edition? {
  db.editions.get((id, db.editions.count_under(id)))?.edition
}

// They're by id, oldest first.
pub fn rounds(db: State, user: User) -> List<(Text, Round)> {
  permit(user.role, :see_rounds)
  db.rounds.all().to_list()
}

// A round may have gone since a screen showed it, as it does once it's emptied.
pub fn round_if_any(db: State, user: User, id: Str) -> Round? {
  permit(user.role, :see_rounds)
  db.rounds.get(id)
}

pub fn round(db: State, user: User, id: Str) -> Round {
  round_if_any(db, user, id) else fail calls.not_found("There's no such round.")
}

// Each of a round's characters, as its id and its word, in the round's order.
pub fn round_words(db: State, user: User, round_id: Str) -> List<(Text, Word)> {
  _ = round(db, user, round_id)
  places = db.places.all_with_key(it => it.round, round_id).to_list()
  in_order = places.sorted_by(((_, place)) => place.position)
  in_order.map(((id, _)) => (id, character(db, user, id).word))
}

// A character's round, with its id. To a member, no character is in one.
pub fn round_of(db: State, user: User, character_id: Str) -> (Text, Round)? {
  if not may(user.role, :see_rounds) { return none }
  place = try db.places.get(character_id)
  (place.round_id, try db.rounds.get(place.round_id))
}

// A character may have left its round since a screen showed it, or be in another by now.
pub fn is_in_round(db: State, rank: Int, round_id: Str, character_id: Str) -> Bool {
  permit(rank, :see_rounds)
  db.places.get(character_id)?.round_id == round_id
}
