// Proves that a member isn't given the readings of an unpublished character, and that nobody is
// given another scholar's sealed reading. Nothing calls this.
// src/access.tests tests the same of every export, including any that's added later.
import server/backend { User }
import server/private_rows { Private }
import ../share/reading { Ballot }
import ../share/roles { Role }
import ./access
import ./ballot_box { is_copy_of }
import ./characters
import ./state { Names, Proposals, SavedProposal, State }

type Reply<T, E> = sent(T) | refused(E)

fn reply<T, E>(ask: fn() -> T fails E) -> Reply<T, E> {
  :sent(ask() catch refusal { return :refused(refusal) })
}

// Entering, changing or withdrawing a reading of an unpublished character makes no difference to
// the ballots or the screen that a member gets, for that character or any other.
pub fn unpublished_reading_changes_nothing(
  edit db: State,
  user: User,
  asked_id: Str,
  unpublished_id: Str,
  scholar_id: Str,
  secret: Private<SavedProposal>?,
) -> ProofOnly<Bool> fails nothing {
  claim result

  if user.role != Role.member.rank or db.editions.count_under(unpublished_id) > 0 {
    return proof_only(true)
  }

  spec proposals_before = db.proposals
  ballots_before = access.ballots(db, user, asked_id)
  screen_before = reply(() => characters.one(user, db, asked_id))
  if secret is some(proposal) {
    db.proposals.put((unpublished_id, scholar_id), proposal)
  } else {
    db.proposals.remove((unpublished_id, scholar_id))
  }

  ballots_after = access.ballots(db, user, asked_id)
  screen_after = reply(() => characters.one(user, db, asked_id))

  if ballots_before is some(first) and ballots_after is some(second) {
    proof same_rows_same_ballots(first, second, proposals_before, db.proposals, db.names, asked_id)
  }

  proof_only(identical(ballots_before, ballots_after) and identical(screen_before, screen_after))
}

// Whatever someone's role is, another scholar's sealed reading makes no difference to the ballots
// or the screen that they get, for that character or any other.
pub fn sealed_reading_changes_nothing(
  edit db: State,
  user: User,
  asked_id: Str,
  sealed_id: Str,
  scholar_id: Str,
  secret: Private<SavedProposal>,
) -> ProofOnly<Bool> fails nothing {
  claim result

  // It's no secret that they've entered one.
  if user.id == scholar_id
      or not db.is_sealed(sealed_id)
      or not db.proposals.has((sealed_id, scholar_id)) {
    return proof_only(true)
  }

  spec proposals_before = db.proposals
  ballots_before = access.ballots(db, user, asked_id)
  screen_before = reply(() => characters.one(user, db, asked_id))
  db.proposals.put((sealed_id, scholar_id), secret)
  ballots_after = access.ballots(db, user, asked_id)
  screen_after = reply(() => characters.one(user, db, asked_id))

  if ballots_before is some(first) and ballots_after is some(second) {
    proof same_rows_same_ballots(first, second, proposals_before, db.proposals, db.names, asked_id)
  }

  proof_only(identical(ballots_before, ballots_after) and identical(screen_before, screen_after))
}

// What `ballot_box.open` claims of its result.
spec fn are_the_ballots(
  ballots: [Ballot],
  proposals: Proposals,
  names: Names,
  character_id: Str,
) -> Bool {
  none_lost = every scholar_id: Text {
    if proposals.row((character_id, scholar_id)) is some(stored) {
      any ballot in ballots {
        ballot.scholar_id == scholar_id and is_copy_of(ballot, stored)
      }
    }
  }

  none_made_up = every ballot in ballots {
    proposals.row((character_id, ballot.scholar_id)) is some(stored) and is_copy_of(ballot, stored)
  }

  all_credited = every ballot in ballots { names.row(ballot.scholar_id) == ballot.scholar }
  none_lost
    and none_made_up
    and all_credited
    and ballots.strictly_sorted((a, b) => a.scholar_id < b.scholar_id)
}

// One character's ballots don't depend on any other's readings.
proof fn same_rows_same_ballots(
  first: [Ballot],
  second: [Ballot],
  one: Proposals,
  other: Proposals,
  names: Names,
  id: Str,
) {
  require are_the_ballots(first, one, names, id), are_the_ballots(second, other, names, id)
  require every scholar_id: Text {
    identical(one.row((id, scholar_id)), other.row((id, scholar_id)))
  }

  claim identical(first, second)

  prove every a in first {
    every b in second { a.scholar_id != b.scholar_id or identical(a, b) }
  }

  same_members_sorted(first, second, (a, b) => a.scholar_id < b.scholar_id)
}
