// What the scholars have done since an edition.
import ./reading { Ballot }

pub table Kind | phrase: Str {
  entered      | "has entered"
  changed      | "has changed to"
  reargued     | "has revised the evidence for"
  withdrew     | "has withdrawn"
}

pub data Change { kind: Kind, ballot: Ballot }

// A scholar's change of name isn't a change of reading.
pub fn between(earlier: [Ballot], later: [Ballot]) -> List<Change> {
  // Publishing early hides nobody: a reading is in the edition, or else it's listed here.
  claim every ballot in later {
    (any was in earlier { is_same_proposal(was, ballot) })
      or (any change in result { change.ballot == ballot and change.kind is not :withdrew })
  }

  // A scholar is said to have withdrawn if they have no reading now, and only then.
  claim every was in earlier {
    result.has(Change { kind: :withdrew, ballot: was })
      == (every ballot in later { ballot.scholar_id != was.scholar_id })
  }

  // Nobody is credited with a reading that isn't theirs.
  claim every change in result {
    if change.kind is :withdrew { earlier.has(change.ballot) } else { later.has(change.ballot) }
  }

  kept = later.filter_map(ballot => Change { kind: try kind_of(earlier, ballot), ballot })
  gone = earlier.filter(ballot => not later.any(other => other.scholar_id == ballot.scholar_id))
  kept + gone.map(ballot => Change { kind: :withdrew, ballot })
}

fn kind_of(earlier: [Ballot], ballot: Ballot) -> Kind? {
  was = earlier.first_where(other => other.scholar_id == ballot.scholar_id) else return :entered
  if was.reading != ballot.reading { return :changed }
  if was.evidence != ballot.evidence { :reargued } else { none }
}

spec fn is_same_proposal(a: Ballot, b: Ballot) -> Bool {
  a.scholar_id == b.scholar_id and a.reading == b.reading and a.evidence == b.evidence
}
