// The scholars' readings. No mutation takes a scholar's id, so none can reach someone else's.
import calls { Edit, Seen }
import server/backend { Tx, User }
import server/private_rows { Private }
import ../share/reading { Proposal, Reading, Slot }
import ../share/visible { is_invisible }
import ./access
import ./account
import ./state { database, SavedProposal, State }

// Enters a reading or changes it. An Edit that began from none can't overwrite a reading that was
// entered meanwhile on another device.
export mutation save(
  user: User,
  edit db: State,
  edit tx: Tx,
  id: Text,
  change: Edit<Proposal?>,
) -> Proposal? {
  // What's saved is what the scholar typed, under the character that they named.
  claim if succeeds {
    result is some(typed)
      and result == change.over(access.own_proposal(old db, user, id))
      and db.proposals.row((id, tx.user_id))
        == Private(tx.user_id, SavedProposal { reading: typed.reading, evidence: typed.evidence })
  }

  claim db.proposals.differs_only_at((old db).proposals, (id, tx.user_id))

  access.permit(tx.role, :vote)
  _ = access.character(db, user, id)
  proposal =
    change.over(access.own_proposal(db, user, id)) else fail calls.invalid("Enter all three parts.")
  check_visible(proposal.reading)
  saved = SavedProposal { reading: proposal.reading, evidence: proposal.evidence }
  db.proposals.put((id, tx.user_id), Private(tx.user_id, saved))
  proposal
}

fn check_visible(reading: Reading) {
  slot = Slot.all.first_where(it => reading.part(it).chars.list().any(is_invisible)) else return
  fail calls.invalid("The {slot.name} has an invisible character. Clear it, and type it again.")
}

export mutation withdraw(user: User, edit db: State, edit tx: Tx, id: Text, seen: Seen<Proposal>) {
  claim if succeeds and user.id == tx.user_id and user.role == tx.role {
    db.proposals.row((id, user.id)) is none
  }

  claim db.proposals.differs_only_at((old db).proposals, (id, tx.user_id))

  access.permit(tx.role, :vote)
  proposal = access.own_proposal(db, user, id) else return
  seen.check_unchanged(proposal)
  db.proposals.remove((id, tx.user_id))
}

// The names of the scholars who could enter a reading of this character, and haven't.
export query awaited(user: User, id: Text) -> List<Text> {
  db = database.state()
  entered_by = access.entered_by(db, user, id) else return []
  silent = voter_ids().filter(voter => not entered_by.has(voter))
  silent.map(voter => Text(account.name_of(db, voter)))
}

// The scholars who could enter a reading today.
pub fn voter_ids() -> List<Text> {
  voters = database.members().list().items.filter(member => {
    access.may(member.role, :vote) and not member.disabled and not member.invited
  })

  voters.map(member => member.id)
}
