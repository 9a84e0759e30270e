// Reads a reading such as "k ang 平".
pub fn reading_of(spelled: Str) -> Reading {
  [initial, final, tone] = spelled.split(' ').list() else panic("a reading has three parts")
  Reading { initial, final, tone }
}

// The scholars are called "0", "1" and so on.
pub fn ballots_of(spellings: [Str]) -> List<Ballot> {
  List.filled_by(spellings.size, i => Ballot {
    scholar_id: "{i}",
    scholar: "{i}",
    reading: reading_of(spellings[i]),
    evidence: "",
  })
}

// Two scholars have "k ang 平", but the parts give "g ang 平", which is nobody's.
pub fn paradox() -> List<Ballot> {
  ballots_of(["k ang 平", "k ang 平", "g ang 上", "g eng 平", "g ong 去"])
}

// Turns generated numbers into ballots, with few enough choices that ties are common.
pub fn drawn_ballots(numbers: [u8]) -> List<Ballot> {
  spellings = numbers.map(n => "{n % 3} {n / 3 % 2} {n / 6 % 2}")
  ballots_of(spellings.map(spelled => spelled[..]))
}

test "the parts can give a reading that nobody entered" {
  expect verdict(paradox()) is :split
  expect whole(paradox()) == reading_of("k ang 平")
  expect assembled(paradox()) == reading_of("g ang 平")
  expect supported(paradox(), reading_of("g ang 平")).label()
    == "Assembled: no scholar entered this reading"
  expect supported(paradox(), reading_of("k ang 平")).label() == "Entered by 2 of 5 scholars"
}

test "a tie in either count has no winner, whatever the other count says" {
  tied_wholes = ballots_of(["k ang 上", "k eng 平", "g ang 平"])
  expect whole(tied_wholes) is none and assembled(tied_wholes) == reading_of("k ang 平")
  tied_tones = ballots_of(["k ang 平", "k ang 平", "k eng 上", "g ang 上"])
  expect whole(tied_tones) == reading_of("k ang 平") and assembled(tied_tones) is none
  expect verdict(tied_wholes) is :tied and verdict(tied_tones) is :tied
}

test "a tie for second place doesn't matter" {
  expect verdict(ballots_of(["g ang 平", "k ang 平", "h ang 平", "k ang 平"])) is :agreed
}

test "no readings have no winner, and a single reading wins" {
  expect verdict([]) is :no_readings and whole([]) is none and assembled([]) is none
  expect verdict(ballots_of(["k ang 平"])) is :agreed
}

test "parts are compared as exact text" {
  other = each("Kh jä 平", "kʰ jä 平", "kh ja\u{308} 平", "khj ä 平")
  expect verdict(ballots_of(["kh jä 平", other])) is :tied
}

test "the order of the ballots never decides anything" (numbers: List<u8>) {
  ballots = drawn_ballots(numbers)
  expect whole(ballots) == whole(ballots.reversed())
  expect assembled(ballots) == assembled(ballots.reversed())
}

test "a reading with a majority wins both counts" (numbers: List<u8>, favorite: u8) {
  ballots = drawn_ballots(numbers + List.filled(numbers.size + 1, favorite))
  expect verdict(ballots) is :agreed and whole(ballots) == ballots.last()?.reading
}

test "thousands of ballots are counted in time, even if the winner's come last" {
  ballots = drawn_ballots(List.filled(2_000, u8(0)) + List.filled(2_001, u8(1)))
  expect whole(ballots) == reading_of("1 0 0") and verdict(ballots) is :agreed
}
