// What a text looks like, to find those that a reader could take for each other.
import unicode

// Only compare the result, and don't show it.
pub fn look_of(text: Str) -> Text {
  var look = ""
  for char in unicode.lower(unicode.nfkd(text)).chars { look.push_char(usual_form(char)) }

  look
}

// Unicode knows about case, raised letters and accents, but not about these doubles.
table usual_form(char: Char) -> Char {
  '‘' or '’' or 'ʻ' or 'ʼ' or '′' => '\''
  '\u{2010}'..='\u{2013}' or '−'  => '-'
  // The IPA.
  'ɡ'                             => 'g'
  'ǝ'                             => 'ə'
  'ː'                             => ':'
  'ˁ'                             => 'ʕ'
  '∅' or '⌀'                      => 'ø'
  // Greek.
  'α'                             => 'ɑ'
  'γ'                             => 'ɣ'
  'ε'                             => 'ɛ'
  'ο'                             => 'o'
  'φ'                             => 'ɸ'
  // Cyrillic.
  'а'                             => 'a'
  'с'                             => 'c'
  'е'                             => 'e'
  'ә'                             => 'ə'
  'һ'                             => 'h'
  'і'                             => 'i'
  'ј'                             => 'j'
  'о'                             => 'o'
  'р'                             => 'p'
  'ѕ'                             => 's'
  'х'                             => 'x'
  'у'                             => 'y'
  else                            => char
}

expect look_of("kh") == look_of(each("Kh", "kʰ", "ｋｈ"))
expect look_of("gä") == look_of(each("ɡä", "ga\u{308}"))
expect look_of("a") != look_of(each("ɑ", "ä"))
