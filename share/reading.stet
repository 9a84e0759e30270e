// A reconstructed syllable, and a scholar's vote for one.
import fields
import ./visible { is_ignorable }

// Parts are saved as they're typed and compared as exact text. A space or an invisible character
// would split a vote with nothing to show why, so those are refused, here or by `readings.save`.
pub type Part = Text
  where is_part(it), "Enter 1 to 24 characters, with no spaces. Write ∅ if there's none."

pub type Evidence = Text where it.char_count() <= 600, "Keep the evidence to 600 characters."

pub data Reading { initial: Part, final: Part, tone: Part }

// What a scholar enters.
pub data Proposal { reading: Reading, evidence: Evidence }

// A proposal, with whose it is.
pub data Ballot { key scholar_id: Text, scholar: Text, reading: Reading, evidence: Evidence }

pub Reading is fields.Fields
pub Ballot is fields.Fields

pub table Slot | label: Str | term: Str {
  initial      | "Initial"  | "聲母"
  final        | "Final"    | "韻母"
  tone         | "Tone"     | "聲調"
}

pub fn Reading.part(self, slot: Slot) -> Part {
  match slot {
    :initial => @initial
    :final => @final
    :tone => @tone
  }
}

// The spaces keep k + jang apart from kj + ang.
pub fn Reading.spelled(self) -> Text { "{@initial} {@final} {@tone}" }

fn is_part(text: Str) -> Bool {
  1 <= text.char_count() <= 24 and not text.chars.list().any(is_ignorable)
}

expect is_part(each("k", "tɕʰ", "C.tˤ", "∅", "平", "a\u{308}", "ŋ".repeat(24)))
expect not is_part(each("", "k ", "k h", "k\u{3000}", "k\u{200b}", "k\n", "ŋ".repeat(25)))
