// A scholar's own reading. Neither call takes a scholar's id, so they can't reach anyone else's.
import calls { Edit, Seen }
import server/backend { Tx, User }
import server/private_rows { Private }
import ../share/reading { Proposal }
import ./access
import ./state { SavedProposal, State }

// Enters a reading or changes it. An Edit that began from none can't overwrite a reading that was
// entered meanwhile on another device.
export mutation save(
  user: User,
  edit db: State,
  edit tx: Tx,
  id: Text,
  change: Edit<Proposal?>,
) -> Proposal? {
  access.permit(tx.role, :vote)
  _ = access.character(db, user, id)
  proposal =
    change.over(access.own_proposal(db, user, id)) else fail calls.invalid("Enter all three parts.")
  saved = SavedProposal { reading: proposal.reading, evidence: proposal.evidence }
  db.proposals.put((id, tx.user_id), Private(tx.user_id, saved))
  proposal
}

export mutation withdraw(user: User, edit db: State, edit tx: Tx, id: Text, seen: Seen<Proposal>) {
  access.permit(tx.role, :vote)
  proposal = access.own_proposal(db, user, id) else return
  seen.check_unchanged(proposal)
  db.proposals.remove((id, tx.user_id))
}
