// What the group is asked to reconstruct. One character can write several words, as 樂 writes both
// "music" and "joy", and each of those sounded different from one period to the next.
import fields
import ./visible { is_all_ignorable }

pub table Period | label: Str {
  middle_chinese | "Middle Chinese"
  old_chinese    | "Old Chinese"
}

// A form shows the message that follows each `where`.
pub type Glyph = Text where is_one_character(it), "Enter one Chinese character."

pub type Meaning = Text
  where not is_all_ignorable(it) and it.char_count() <= 60,
    "Give its meaning in up to 60 characters."

pub type Sources = Text where it.char_count() <= 1_000, "Keep the sources to 1,000 characters."

pub data Word { glyph: Glyph, meaning: Meaning, period: Period }

pub Word is fields.Fields

// For a message. The form alone may stand for several words.
pub fn Word.named(self) -> Text { "{@glyph} “{@meaning}”" }

// A variation selector may follow the character, to pick one of its old forms.
fn is_one_character(text: Str) -> Bool {
  match text.chars.list() {
    [only] => is_ideograph(only)
    [first, '\u{fe00}'..='\u{fe0f}' | '\u{e0100}'..='\u{e01ef}'] => is_ideograph(first)
    else => false
  }
}

fn is_ideograph(char: Char) -> Bool {
  char is '\u{3400}'..='\u{4dbf}' | '\u{4e00}'..='\u{9fff}' | '\u{f900}'..='\u{faff}'
    | '\u{20000}'..='\u{3ffff}'
}

expect is_one_character(each("東", "𠀀", "葛\u{e0100}"))
expect not is_one_character(each("", "a", "ㄅ", "東西", "東 ", "\u{e0100}"))
