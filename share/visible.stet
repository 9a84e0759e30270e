// Spaces and invisible characters. `is_blank` knows only ASCII's, and a Chinese keyboard types a
// full-width space.

pub fn is_invisible(char: Char) -> Bool { is_ignorable(char) or is_markup(char) }

// Saved types' `where`s use this, so adding to it would make old rows unreadable. Add to
// `is_markup` instead, which is refused only as it's entered.
pub table is_ignorable(char: Char) -> Bool {
  // Controls and spaces.
  '\u{0}'..='\u{20}' or '\u{7f}'..='\u{a0}' or '\u{1680}' or '\u{2800}' or '\u{3000}' => true
  // Typographers' spaces, joiners, and marks of direction.
  '\u{2000}'..='\u{200f}' or '\u{2028}'..='\u{202f}' or '\u{205f}'..='\u{206f}' => true
  '\u{ad}' or '\u{34f}' or '\u{61c}' or '\u{feff}' or '\u{fff0}'..='\u{fff8}' => true
  // Fillers, and other scripts' formatting.
  '\u{115f}'..='\u{1160}' or '\u{17b4}'..='\u{17b5}' or '\u{3164}' or '\u{ffa0}' => true
  '\u{1bca0}'..='\u{1bca3}' or '\u{1d173}'..='\u{1d17a}' => true
  // Variation selectors and tags.
  '\u{180b}'..='\u{180f}' or '\u{fe00}'..='\u{fe0f}' or '\u{e0000}'..='\u{e0fff}' => true
  else => false
}

table is_markup(char: Char) -> Bool {
  // What's left of ruby text and pictures that were copied from a document.
  '\u{fff9}'..='\u{fffc}' => true
  // The rest of Unicode's format characters.
  '\u{600}'..='\u{605}' or '\u{6dd}' or '\u{70f}' or '\u{890}'..='\u{891}' or '\u{8e2}' => true
  '\u{110bd}' or '\u{110cd}' or '\u{13430}'..='\u{1343f}' => true
  else                    => false
}

pub fn is_all_ignorable(text: Str) -> Bool { text.chars.list().all(is_ignorable) }

pub fn says_something(text: Str) -> Bool { not text.chars.list().all(is_invisible) }

expect says_something(each("a", " 東 "))
expect not says_something(each("", " \n", "\u{3000}", "\u{200b}"))
