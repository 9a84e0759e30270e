// Finds what has the most votes. Whole readings and their parts are both counted by this.

pub fn votes_for<T: Equal>(votes: [T], choice: T) -> Size { votes.count(vote => vote == choice) }

// Someone voted for `choice`, and everything else got fewer votes.
pub spec fn wins<T: Equal>(votes: [T], choice: T) -> Bool {
  votes.has(choice) and every other in votes {
    other == choice or votes.count(vote => vote == other) < votes.count(vote => vote == choice)
  }
}

// Returns none if the lead is shared, or there are no votes.
pub fn winner<T: Equal + Copy + Owned>(votes: [T]) -> T? {
  claim if result is some(choice) {
    wins(votes, choice)
  } else {
    every vote in votes { not wins(votes, vote) }
  }

  choices = distinct(votes)
  leader = try choices.max_by(choice => votes_for(votes, choice))
  lead = votes_for(votes, leader)
  is_alone = choices.all(other => other == leader or votes_for(votes, other) < lead)
  if is_alone { leader } else { none }
}

// Each choice once, with the most supported first. Equals stay in the order that they came in.
pub fn ranked<T: Equal + Copy + Owned>(votes: [T]) -> List<T> {
  claim every vote in votes { result.has(vote) }
  claim every choice in result { votes.has(choice) }

  distinct(votes).sorted_by(choice => -Int(votes_for(votes, choice)))
}

fn distinct<T: Equal + Copy + Owned>(votes: [T]) -> List<T> {
  claim every vote in votes { result.has(vote) }
  claim every choice in result { votes.has(choice) }

  var choices = List<T>()
  for vote in votes {
    if not choices.has(vote) { choices.push(vote) }
  }

  choices
}
