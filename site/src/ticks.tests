import ../../share/word { Glyph }

// Its id is its meaning.
fn item_of(glyph: Glyph, id: Str, fingerprint: Str = "first") -> Item {
  word = Word { glyph, meaning: id, period: :middle_chinese }
  Item { id, word, ballots: [], fingerprint, lookalikes: [], is_published: false }
}

fn three_offers() -> List<Item> {
  [item_of("東", "east"), item_of("同", "same"), item_of("弓", "bow")]
}

test "a tick that's put back isn't a choice, whichever it was" {
  (offers, at) = (three_offers(), each(0..3))
  var ticks = Ticks(offers)
  ticks.untick(offers[at].id)
  expect ticks.has_editors_choices()
  ticks.tick(offers[at])
  expect not ticks.has_editors_choices()
}

test "a refusal renews the ticks that it names, and drops those that are no longer on offer" {
  var ticks = Ticks(three_offers())
  offered = [
    item_of("同", "same", fingerprint: "second"),
    item_of("弓", "bow", fingerprint: "second"),
  ]
  expect ticks.renew(["east", "same"], offered) == ["東 “east”", "同 “same”"]
  expect ticks.fingerprints().map((id, seen) => "{id} {seen}").sorted()
    == ["bow first", "same second"]
  expect ticks.is_marked_changed("same") and not ticks.is_marked_changed("bow")
  expect not ticks.has_editors_choices()

  // One that names no character, such as a lost connection, only clears the marks.
  expect ticks.renew([], offered).is_empty()
  expect ticks.count() == 2 and not ticks.is_marked_changed("same")
}
