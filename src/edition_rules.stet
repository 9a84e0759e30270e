// What `State.rules` asks of each edition that's saved. These are written apart from the code that
// publishes, so that one slip can't change both.
import ../share/count
import ../share/edition { Edition }

pub fn follows_a_count(edition: Edition) -> Bool {
  if edition.ballots.is_empty() { return false }  // No winner, but no tie either.
  (whole, assembled) = (count.whole(edition.ballots), count.assembled(edition.ballots))
  match edition.choice {
    :whole => whole is not none and edition.reading == whole
    :assembled => assembled is not none and edition.reading == assembled
    :unresolved => edition.reading is none and (whole is none or assembled is none)
  }
}

pub fn is_explained(edition: Edition) -> Bool {
  whole = count.whole(edition.ballots)
  edition.has_reason() or (whole is not none and whole == count.assembled(edition.ballots))
}
