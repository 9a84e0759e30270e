// Who may see and do what. Queries and mutations get their rows from these functions, and don't
// test the user themselves.
import calls
import server/backend { User }
import ../share/edition { Edition }
import ../share/reading { Ballot, Proposal }
import ../share/roles
import ../share/roles { Role }
import ./ballot_box
import ./state { Character, State }

pub type Action = keep_characters | vote | publish | see_unpublished | keep_rounds

// The first row that matches wins.
table refusal(action: Action, role: Role) -> Str? {
  :keep_characters | :editor or :admin => none
  :keep_characters | _                 => "Only an editor can add, change or remove a character."
  :vote            | :scholar          => none
  :vote            | _                 => "Only a scholar can enter or change a reading."
  :publish         | :editor or :admin => none
  :publish         | _                 => "Only an editor can publish."
  :see_unpublished | :member           => "Members see a character's readings once it's published."
  :see_unpublished | _                 => none
  :keep_rounds     | :editor or :admin => none
  :keep_rounds     | _                 => "Only an editor can open or close a round."
}

// Queries send the page this answer, so that it offers only what `permit` would allow.
pub fn may(rank: Int, action: Action) -> Bool {
  claim result == match action {
    :keep_characters | :keep_rounds | :publish => is_editor(rank)
    :vote => rank == Role.scholar.rank
    :see_unpublished => rank == Role.scholar.rank or is_editor(rank)
  }

  refusal(action, roles.with_rank(rank)) is none
}

spec fn is_editor(rank: Int) -> Bool { rank == Role.editor.rank or rank == Role.admin.rank }

pub fn permit(rank: Int, action: Action) {
  if refusal(action, roles.with_rank(rank)) is some(reason) { fail calls.forbidden(reason) }
}

// Everyone in the group sees which characters it's studying. They're by id, oldest first.
pub fn characters(db: State, _user: User) -> List<(Text, Character)> {
  db.characters.all().to_list()
}

pub fn character(db: State, _user: User, id: Str) -> Character {
  db.characters.get(id) else fail calls.not_found("That character isn't on the group's list.")
}

// Returns none if the user may not see this character's readings yet.
pub fn ballots(db: State, user: User, id: Str) -> List<Ballot>? {
  claim if user.role == Role.member.rank { (result is none) == (db.editions.count_under(id) == 0) }
  claim if user.role == Role.scholar.rank or is_editor(user.role) { result is not none }
  claim if result is some(all) { all == ballot_box.open(db.proposals, db.names, id) }

  is_published = db.editions.count_under(id) > 0
  if not is_published and not may(user.role, :see_unpublished) { return none }
  ballot_box.open(db.proposals, db.names, id)
}

pub fn own_proposal(db: State, user: User, id: Str) -> Proposal? {
  all = try ballots(db, user, id)
  own = try all.first_where(ballot => ballot.scholar_id == user.id)
  Proposal { reading: own.reading, evidence: own.evidence }
}

// Everyone in the group sees every edition. The newest comes first.
pub fn editions(db: State, _user: User, id: Str) -> List<Edition> {
  claim result.size == db.editions.count_under(id)
  claim every number: Int {
    if db.editions.row((id, number)) is some(saved) { result.has(saved.edition) }
  }

  db.editions.all().under(id).to_list().map(((_, saved)) => saved.edition).reversed()
}

// `State.invariants` keeps the numbers running from 1, so their count is the latest.
pub fn latest_edition(db: State, _user: User, id: Str) -> Edition? {
  db.editions.get((id, db.editions.count_under(id)))?.edition
}
