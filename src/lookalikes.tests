import ../share/count { ballots_of }

// Each has the ways in which keyboards and books write one sign. No two are the same sound.
const signs: [Str] = [
  "' \u{2019} \u{2018} \u{2bc} \u{2bb} \u{2032} \u{ff07}",
  "- \u{2010} \u{2011} \u{2013} \u{2212}",
  ": \u{2d0} \u{ff1a}",
  "\u{2e4} \u{2c1}",  // Pharyngealization.
  "∅ ø Ø \u{2300}",
  "ə \u{1dd} \u{4d9}",
  "ɑ \u{3b1}",
  "ɛ \u{3b5}",
  "ɣ \u{3b3}",
  "ɸ \u{3c6}",
  "a \u{430}",
  "ä a\u{308} \u{4d3}",
  "e \u{435}",
  "g \u{261}",
  "j \u{458}",
  "o \u{3bf} \u{43e}",
  "x \u{445}",
]

test "two spellings get a warning exactly when they write the same sign" {
  for sign in signs {
    for other_sign in signs {
      for one in sign.split(' ') {
        for other in other_sign.split(' ') {
          warnings = find(ballots_of(["k {one}ŋ 平", "k {other}ŋ 平"]))
          expect warnings.size == if sign == other_sign and one != other { 1 } else { 0 }
        }
      }
    }
  }
}
