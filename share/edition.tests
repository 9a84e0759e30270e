import ./count { ballots_of, drawn_ballots, paradox, reading_of }

fn choices(ballots: [Ballot]) -> List<Choice> {
  Choice.all.filter(choice => refusal(ballots, choice) is none)
}

test "the editor can choose only a count that has a winner" {
  expect choices([]) == []
  expect choices(ballots_of(["k ang 平"])) == [:whole]
  expect choices(paradox()) == [:whole, :assembled]
  expect choices(ballots_of(["k ang 平", "g ang 平"])) == [:unresolved]
  expect choices(ballots_of(["k ang 上", "k eng 平", "g ang 平"])) == [:assembled, :unresolved]
  expect choices(ballots_of(["k ang 平", "k ang 平", "k eng 上", "g ang 上"]))
    == [:whole, :unresolved]
}

test "if the assembled reading is published, the whole count's winner heads the minority note" {
  note = minority_note(paradox().reversed(), reading_of("g ang 平"))
  expect note.map(camp => "{camp.reading.spelled()} {camp.ballots.size}")
    == ["k ang 平 2", "g ong 去 1", "g eng 平 1", "g ang 上 1"]
}

test "each scholar is behind the published reading or is in the note, just once" (
  numbers: List<u8>,
  choice: Choice,
) {
  ballots = drawn_ballots(numbers)
  published = chosen_reading(ballots, choice)
  noted = minority_note(ballots, published).flat_map(camp => copy camp.ballots)
  for ballot in ballots {
    expect noted.count(other => other == ballot) == if published == ballot.reading { 0 } else { 1 }
  }
}

test "a tie in the parts names each part that's tied" {
  expect Method.in_parts.tie_notice(ballots_of(["k ang 平", "k eng 平"]))
    == "a tie on the final, which stays unresolved"
  expect Method.in_parts.tie_notice(ballots_of(["k ang 平", "g ang 上"]))
    == "a tie on the initial and the tone, which stays unresolved"
  expect Method.in_parts.tie_notice(ballots_of(["k juwŋ 平", "g iuŋ 去"]))
    == "a tie on the initial, the final and the tone, which stays unresolved"
}
