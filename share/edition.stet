// What an editor may publish, and the minority note that goes with it.
import ./count
import ./plurality { ranked, wins }
import ./reading { Ballot, Reading }
import ./visible

// The editor picks a count, and never types a reading.
pub type Choice = whole | assembled | unresolved

pub type Reason = Text where it.char_count() <= 2_000, "Keep the reason to 2,000 characters."

// `ballots` has every reading as it stood. `reading` is none if a tie was published as unresolved.
pub data Edition {
  key number: Int,
  ballots: List<Ballot>,
  choice: Choice,
  reading: Reading?,
  reason: Reason,
  editor: Text,
  published_at: Moment,
}

pub fn chosen_reading(ballots: [Ballot], choice: Choice) -> Reading? {
  // Whatever an editor picks, they can't publish a reading that won neither count outright.
  claim if result is some(reading) {
    wins(ballots.map(ballot => ballot.reading), reading)
      or (wins(ballots.map(ballot => ballot.reading.initial), reading.initial)
        and wins(ballots.map(ballot => ballot.reading.final), reading.final)
        and wins(ballots.map(ballot => ballot.reading.tone), reading.tone))
  }

  match choice {
    :whole => count.whole(ballots)
    :assembled => count.assembled(ballots)
    :unresolved => none
  }
}

// Returns why this can't be published, or none if it can.
pub fn refusal(ballots: [Ballot], choice: Choice) -> Str? {
  // Where the counts differ, the editor may publish either, and can't dodge the decision.
  claim if count.verdict(ballots) is :split { (result is none) == (choice is not :unresolved) }

  refusals(count.verdict(ballots), choice, has_winner: chosen_reading(ballots, choice) is not none)
}

table refusals(verdict: count.Verdict, choice: Choice, has_winner: Bool) -> Str? {
  :no_readings | _           | _     => "There's nothing to publish until a scholar enters a reading."
  :tied        | :unresolved | _     => none
  _            | :unresolved | _     => "Neither count is tied, so choose a reading."
  _            | _           | false => "That count is tied, and a tie stays unresolved."
  :agreed      | :assembled  | _     => "The two counts agree, so publish the whole reading."
  _            | _           | _     => none
}

pub fn needs_reason(ballots: [Ballot]) -> Bool { count.verdict(ballots) is not :agreed }

pub fn Edition.has_reason(self) -> Bool { visible.says_something(@reason) }

pub fn Edition.basis(self) -> Text {
  match @choice {
    :whole if count.verdict(@ballots) is :agreed => "Both counts agree"
    :whole => "The most supported whole reading"
    :assembled => "Assembled from the most supported parts"
    :unresolved => "Left as a tie"
  }
}

// The scholars who entered one reading.
pub data Camp { reading: Reading, ballots: List<Ballot> }

// Every reading but the published one, with the most supported first. It's worked out from the
// ballots, and never written by the editor.
pub fn minority_note(ballots: [Ballot], published: Reading?) -> List<Camp> {
  // Nobody is left out.
  claim every ballot in ballots {
    published == ballot.reading
      or any camp in result { camp.reading == ballot.reading and camp.ballots.has(ballot) }
  }

  // Nobody is listed under a reading that they didn't enter, or against one that they did.
  claim every camp in result {
    published != camp.reading
      and every ballot in camp.ballots { ballots.has(ballot) and ballot.reading == camp.reading }
  }

  others = ranked(count.readings(ballots)).filter(reading => published != reading)
  others.map(reading => Camp {
    reading,
    ballots: ballots.filter(ballot => ballot.reading == reading),
  })
}
