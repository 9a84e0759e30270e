// The one place that looks inside other people's readings. main.stet claims who may call it.
import server/private_rows { Private }
import ../share/reading { Ballot }
import ./state { Names, Proposals, SavedProposal }

// Every reading of this character, with its scholar's name.
pub fn open(proposals: Proposals, names: Names, character_id: Str) -> List<Ballot> {
  // An edition and the rule that checks it both use this, so only these claims would notice if it
  // lost a reading, made one up or credited one to the wrong person.
  claim every scholar_id: Text {
    if proposals.row((character_id, scholar_id)) is some(stored) {
      any ballot in result {
        ballot.scholar_id == scholar_id and is_copy_of(ballot, stored)
      }
    }
  }

  claim every ballot in result {
    proposals.row((character_id, ballot.scholar_id)) is some(stored) and is_copy_of(ballot, stored)
  }

  claim every ballot in result { names.row(ballot.scholar_id) == ballot.scholar }
  claim result.size == proposals.count_under(character_id)
  claim result.strictly_sorted((a, b) => a.scholar_id < b.scholar_id)

  proposals.all().under(character_id).to_list().map((((_, scholar_id), stored)) => {
    proposal = stored.read(private_rows.read_as(stored.owner)) else panic("that's its owner")
    scholar = names.get(scholar_id) else panic("an account is made with a name")
    Ballot { scholar_id, scholar, reading: proposal.reading, evidence: proposal.evidence }
  })
}

pub spec fn is_copy_of(ballot: Ballot, stored: Private<SavedProposal>) -> Bool {
  stored
    == Private(stored.owner, SavedProposal { reading: ballot.reading, evidence: ballot.evidence })
}
