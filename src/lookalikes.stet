// Finds parts that may be one sound spelled two ways. They're still counted apart, and this only
// lets the scholars notice.
import unicode
import ../share/count
import ../share/plurality { ranked }
import ../share/reading { Ballot, Slot }

pub data Lookalikes { slot: Slot, spellings: List<Text> }

pub fn find(ballots: [Ballot]) -> List<Lookalikes> {
  Slot.all.flat_map(slot => {
    var by_look = Map<Text, List<Text>>()
    for part in ranked(count.parts(ballots, slot)) {
      by_look.get_or_insert(look_of(part), []).push(part)
    }

    alike = by_look.values().filter(spellings => spellings.size > 1)
    alike.map(spellings => Lookalikes { slot, spellings })
  })
}

// Unicode knows about case, raised letters and accents, but not about the IPA's doubles.
fn look_of(part: Str) -> Text {
  unicode.lower(unicode.nfkc(part))
    .replace("ɡ", "g")
    .replace("ǝ", "ə")
    .replace("ː", ":")
    .replace("∅", "ø")
}

expect look_of("kh") == look_of(each("Kh", "kʰ", "ｋｈ"))
expect look_of("gä") == look_of(each("ɡä", "ga\u{308}"))
expect look_of("a") != look_of(each("ɑ", "ä"))
