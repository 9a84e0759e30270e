// The one place that looks inside saved readings. main.stet claims who may call it.
import server/private_rows
import ../share/reading { Ballot }
import ./state { Names, Proposals }

// Every reading of this character, with its scholar's name.
pub fn open(proposals: Proposals, names: Names, character_id: Str) -> List<Ballot> {
  proposals.all().under(character_id).to_list().map((((_, scholar_id), stored)) => {
    proposal = stored.read(private_rows.read_as(stored.owner)) else panic("that's its owner")
    scholar = names.get(scholar_id) else panic("an account is made with a name")
    Ballot { scholar_id, scholar, reading: proposal.reading, evidence: proposal.evidence }
  })
}
