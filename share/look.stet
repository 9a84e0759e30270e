// What a text looks like, to find those that a reader could take for each other.
import unicode
import ./visible { is_invisible }
import ./word { Word }

// The result is only for comparing. A reader can't see an invisible character, or tell one kind of
// space from another.
pub fn look_of(text: Str) -> Text {
  var shown = "", look = ""
  for char in text.chars {
    if not is_invisible(char) {
      shown.push_char(char)
    } else if leaves_a_gap(char) {
      shown.push(' ')
    }
  }

  for char in unicode.nfd(unicode.name_key(unicode.nfkd(shown))).chars {
    look.push_char(usual_form(char))
  }

  look.words().list().join(" ")
}

// This defines "the same word": within a period, two words that have the same look are one.
pub type WordLook = (Text, Text)

pub fn look_of_word(glyph: Str, meaning: Str) -> WordLook { (look_of(glyph), look_of(meaning)) }

// A quicker way to compare `look_of_word`s, which skips the meanings where the forms differ.
pub fn is_same_word(a: Word, b: Word) -> Bool {
  claim result
    == (a.period == b.period
      and look_of_word(a.glyph, a.meaning) == look_of_word(b.glyph, b.meaning))

  a.period == b.period
    and look_of(a.glyph) == look_of(b.glyph)
    and look_of(a.meaning) == look_of(b.meaning)
}

// Unicode's spaces, the blank of Braille, and Hangul's fillers.
fn leaves_a_gap(char: Char) -> Bool {
  unicode.trim("{char}").is_empty() or char is '\u{2800}' | '\u{3164}' | '\u{ffa0}'
}

// Unicode knows about case, raised letters and accents, but not about these doubles.
table usual_form(char: Char) -> Char {
  '‘' or '’' or 'ʻ' or 'ʼ' or '′' => '\''
  '\u{2010}'..='\u{2013}' or '−'  => '-'
  // The IPA.
  'ɡ'                             => 'g'
  'ǝ'                             => 'ə'
  'ː'                             => ':'
  'ˁ'                             => 'ʕ'
  '∅' or '⌀'                      => 'ø'
  // Greek.
  'α'                             => 'ɑ'
  'γ'                             => 'ɣ'
  'ε'                             => 'ɛ'
  'ο'                             => 'o'
  'φ'                             => 'ɸ'
  // Cyrillic.
  'а'                             => 'a'
  'с'                             => 'c'
  'е'                             => 'e'
  'ә'                             => 'ə'
  'һ'                             => 'h'
  'і'                             => 'i'
  'ј'                             => 'j'
  'о'                             => 'o'
  'р'                             => 'p'
  'ѕ'                             => 's'
  'х'                             => 'x'
  'у'                             => 'y'
  else                            => char
}

expect look_of("kh") == look_of(each("Kh", "kʰ", "ｋｈ"))
expect look_of("gä") == look_of(each("ɡä", "ga\u{308}"))
expect look_of("a") != look_of(each("ɑ", "ä"))
expect look_of("Li Nan") != look_of("Lin An")
