// What an editor may publish, and the minority note that goes with it.
import ./count
import ./plurality { ranked, wins }
import ./reading { Ballot, Reading, Slot }
import ./visible

// The editor picks a count, and never types a reading.
pub type Choice = whole | assembled | unresolved

pub type Reason = Text where it.char_count() <= 2_000, "Keep the reason to 2,000 characters."

// `ballots` has every reading as it stood. `reading` is none if a tie was published as unresolved.
pub data Edition {
  key number: Int,
  ballots: List<Ballot>,
  choice: Choice,
  reading: Reading?,
  reason: Reason,
  editor: Text,
  published_at: Moment,
}

pub fn chosen_reading(ballots: [Ballot], choice: Choice) -> Reading? {
  // Whatever an editor picks, they can't publish a reading that won neither count outright.
  claim if result is some(reading) {
    wins(ballots.map(ballot => ballot.reading), reading)
      or (wins(ballots.map(ballot => ballot.reading.initial), reading.initial)
        and wins(ballots.map(ballot => ballot.reading.final), reading.final)
        and wins(ballots.map(ballot => ballot.reading.tone), reading.tone))
  }

  match choice {
    :whole => count.whole(ballots)
    :assembled => count.assembled(ballots)
    :unresolved => none
  }
}

// Returns why this can't be published, or none if it can.
pub fn refusal(ballots: [Ballot], choice: Choice) -> Str? {
  // Any count's winner may be published, and "unresolved" takes a tie among actual readings. So
  // where the counts differ, the editor may publish either, and can't dodge the decision.
  spec whole = count.whole(ballots)
  spec assembled = count.assembled(ballots)
  claim (result is none) == match choice {
    :whole => whole is not none
    :assembled => assembled is not none and assembled != whole
    :unresolved => not ballots.is_empty() and (whole is none or assembled is none)
  }

  refusals(count.verdict(ballots), choice, has_winner: chosen_reading(ballots, choice) is not none)
}

// The editor is never left with readings and no way to publish, or able to publish with none.
pub proof fn readings_can_always_be_published(ballots: [Ballot]) {
  claim ballots.is_empty() == (every choice in Choice.all { refusal(ballots, choice) is not none })
}

table refusals(verdict: count.Verdict, choice: Choice, has_winner: Bool) -> Str? {
  :no_readings | _           | _     => "There's nothing to publish until a scholar enters a reading."
  :tied        | :unresolved | _     => none
  _            | :unresolved | _     => "Neither count is tied, so choose a reading."
  _            | _           | false => "That count is tied, and a tie stays unresolved."
  :agreed      | :assembled  | _     => "The two counts agree, so publish the whole reading."
  _            | _           | _     => none
}

pub fn needs_reason(ballots: [Ballot]) -> Bool { count.verdict(ballots) is not :agreed }

pub fn Edition.has_reason(self) -> Bool { visible.says_something(@reason) }

pub fn Edition.basis(self) -> Text {
  // A reader is never told that the counts agree if they differ or are tied.
  claim (result == "Both counts agree")
    == (@choice is :whole and count.verdict(@ballots) is :agreed)

  match @choice {
    :whole if count.verdict(@ballots) is :agreed => "Both counts agree"
    :whole => "The most supported whole reading"
    :assembled => "Assembled from the most supported parts"
    :unresolved => "Left as a tie"
  }
}

pub table Method | title: Str {
  whole          | "Counted whole"
  in_parts       | "Counted in parts"
}

// What a count that wasn't published gave. `found` is none if it was tied.
pub data OtherCount { key method: Method, found: Reading? }

// The screens and the download both list these beside the decision.
pub fn Edition.other_counts(self) -> List<OtherCount> {
  // Publishing one count never hides the other's tie, or its different answer.
  spec differs = count.verdict(@ballots) is not :agreed
  claim every other: OtherCount {
    result.has(other)
      == (differs and match other.method {
        :whole => @choice is not :whole and other.found == count.whole(@ballots)
        :in_parts => @choice is not :assembled and other.found == count.assembled(@ballots)
      })
  }

  var others = List<OtherCount>()
  if count.verdict(@ballots) is :agreed { return others }
  if @choice is not :whole {
    others.push(OtherCount { method: :whole, found: count.whole(@ballots) })
  }

  if @choice is not :assembled {
    others.push(OtherCount { method: :in_parts, found: count.assembled(@ballots) })
  }

  others
}

// What's said in place of a reading, where this count is tied.
pub fn Method.tie_notice(self, ballots: [Ballot]) -> Text {
  if self is :whole { return "a tie, which stays unresolved" }
  "a tie on {named(count.tied_slots(ballots))}, which stays unresolved"
}

pub fn named(slots: [Slot]) -> Text {
  names = slots.map(slot => "the {slot.name}")
  if names is [first, second, third] {
    "{first}, {second} and {third}"
  } else {
    names.join(" and ")
  }
}

// The scholars who entered one reading.
pub data Camp { reading: Reading, ballots: List<Ballot> }

// Every reading but the published one, with the most supported first. It's worked out from the
// ballots, and never written by the editor.
pub fn minority_note(ballots: [Ballot], published: Reading?) -> List<Camp> {
  // Nobody is left out.
  claim every ballot in ballots {
    published == ballot.reading
      or any camp in result { camp.reading == ballot.reading and camp.ballots.has(ballot) }
  }

  // Nobody is listed under a reading that they didn't enter, or against one that they did.
  claim every camp in result {
    published != camp.reading
      and every ballot in camp.ballots { ballots.has(ballot) and ballot.reading == camp.reading }
  }

  // The note draws its readings with no label, so it mustn't have one that nobody entered.
  claim every camp in result { not camp.ballots.is_empty() }

  others = ranked(count.readings(ballots)).filter(reading => published != reading)
  others.map(reading => Camp {
    reading,
    ballots: ballots.filter(ballot => ballot.reading == reading),
  })
}
