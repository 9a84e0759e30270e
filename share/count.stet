// The two counts. The server and the page both use these, so they can't disagree.
import fields
import ./plurality { winner, wins }
import ./reading { Ballot, Part, Reading, Slot }

// How the two counts compare. It's `tied` if either has no winner.
pub type Verdict = no_readings | agreed | split | tied

pub fn readings(ballots: [Ballot]) -> List<Reading> { ballots.map(ballot => ballot.reading) }

pub fn parts(ballots: [Ballot], slot: Slot) -> List<Part> {
  match slot {
    :initial => ballots.map(ballot => ballot.reading.initial)
    :final => ballots.map(ballot => ballot.reading.final)
    :tone => ballots.map(ballot => ballot.reading.tone)
  }
}

// The most supported whole reading.
pub fn whole(ballots: [Ballot]) -> Reading? {
  spec entered = ballots.map(ballot => ballot.reading)
  claim if result is some(best) {
    wins(entered, best)
  } else {
    every one in entered { not wins(entered, one) }
  }

  winner(readings(ballots))
}

// The reading that's made of the most supported parts. Perhaps nobody entered it.
pub fn assembled(ballots: [Ballot]) -> Reading? {
  spec initials = ballots.map(ballot => ballot.reading.initial)
  spec finals = ballots.map(ballot => ballot.reading.final)
  spec tones = ballots.map(ballot => ballot.reading.tone)
  claim if result is some(made) {
    wins(initials, made.initial) and wins(finals, made.final) and wins(tones, made.tone)
  } else {
    (every one in initials { not wins(initials, one) })
      or (every one in finals { not wins(finals, one) })
      or (every one in tones { not wins(tones, one) })
  }

  Reading {
    initial: try winner(parts(ballots, :initial)),
    final: try winner(parts(ballots, :final)),
    tone: try winner(parts(ballots, :tone)),
  }
}

// The parts that have no winner.
pub fn tied_slots(ballots: [Ballot]) -> List<Slot> {
  claim every slot: Slot { result.has(slot) == (winner(parts(ballots, slot)) is none) }

  Slot.all.filter(slot => winner(parts(ballots, slot)) is none)
}

pub fn verdict(ballots: [Ballot]) -> Verdict {
  claim (result is :agreed) == (whole(ballots) is not none and whole(ballots) == assembled(ballots))
  claim (result is :split)
    == (whole(ballots) is some(one) and assembled(ballots) is some(other) and one != other)
  claim (result is :no_readings) == ballots.is_empty()
  claim (result is :tied)
    == (not ballots.is_empty() and (whole(ballots) is none or assembled(ballots) is none))

  if ballots.is_empty() { return :no_readings }
  match (whole(ballots), assembled(ballots)) {
    (some(by_whole), some(by_parts)) => if by_whole == by_parts { :agreed } else { :split }
    else => :tied
  }
}

// A reading, and how many scholars entered it. Screens draw a result only from this, so they can't
// lose track of whether it needs the label.
pub data Supported { reading: Reading, votes: Size, voters: Size }

pub Supported is fields.Fields

pub const unproposed_label = "Assembled: no scholar entered this reading"

pub fn supported(ballots: [Ballot], reading: Reading) -> Supported {
  claim result.reading == reading and result.voters == ballots.size
  claim result.votes == ballots.count(ballot => ballot.reading == reading)
  claim result.is_unproposed() == (every ballot in ballots { ballot.reading != reading })

  Supported {
    reading,
    votes: ballots.count(ballot => ballot.reading == reading),
    voters: ballots.size,
  }
}

pub fn Supported.is_unproposed(self) -> Bool { @votes == 0 }

pub fn Supported.label(self) -> Text {
  claim (result == unproposed_label) == @is_unproposed()

  if @is_unproposed() { return unproposed_label }
  "Entered by {@votes} of {@voters.with_noun("scholar", "scholars")}"
}

// What a reader is told about these ballots. The words are written out again here, so that a slip
// in the label's own text is noticed too.
pub proof fn label_is_true(ballots: [Ballot], reading: Reading) {
  spec label = supported(ballots, reading).label()
  spec votes = ballots.count(ballot => ballot.reading == reading)
  spec noun = if ballots.size == 1 { " scholar" } else { " scholars" }
  claim (label == "Assembled: no scholar entered this reading")
    == (every ballot in ballots { ballot.reading != reading })
  claim if votes > 0 {
    label == "Entered by {votes} of " + decimal_with_commas(ballots.size) + noun
  }
}
