// Spaces and invisible characters. `is_blank` knows only ASCII's, and a Chinese keyboard types a
// full-width space.

pub table is_invisible(char: Char) -> Bool {
  '\u{0}'..='\u{20}' or '\u{7f}'..='\u{a0}' or '\u{ad}' or '\u{34f}' => true
  '\u{2000}'..='\u{200f}' or '\u{2028}'..='\u{202f}' or '\u{205f}'..='\u{206f}' => true
  '\u{3000}' or '\u{3164}' or '\u{fe00}'..='\u{fe0f}' or '\u{feff}' => true
  else => false
}

pub fn says_something(text: Str) -> Bool { not text.chars.list().all(is_invisible) }

expect says_something(each("a", " 東 "))
expect not says_something(each("", " \n", "\u{3000}", "\u{200b}"))
