// A closed round, as its meeting goes through it.
import calls { Seen }
import codec
import fields
import sha256 { Sha256 }
import server/backend { Tx, User }
import ../share/count
import ../share/count { Verdict }
import ../share/reading { Ballot, Reading }
import ../share/word { Word }
import ./access
import ./lookalikes
import ./lookalikes { Lookalikes }
import ./publishing
import ./publishing { Docket }
import ./state { State }

pub data Item {
  key id: Text,
  word: Word,
  ballots: List<Ballot>,
  fingerprint: Text,
  lookalikes: List<Lookalikes>,
  is_published: Bool,
}

pub Item is fields.Fields

// What needs the most discussion comes first.
table turn(verdict: Verdict) -> Int {
  :split       => 0
  :tied        => 1
  :agreed      => 2
  :no_readings => 3
}

// An open round has no items, since its ballots are sealed.
export query items(user: User, db: State, id: Text) -> List<Item> {
  in_order = access.round_words(db, user, id).filter_map(((character_id, word)) => {
    ballots = try access.ballots(db, user, character_id)
    Item {
      id: character_id,
      word,
      ballots,
      fingerprint: fingerprint(ballots),
      lookalikes: lookalikes.find(ballots),
      is_published: db.editions.count_under(character_id) > 0,
    }
  })

  in_order.sorted_by(item => turn(count.verdict(item.ballots)))
}

// The editor sends these back to say what they saw, since a round's ballots may not fit in one
// request.
fn fingerprint(ballots: [Ballot]) -> Text {
  var hash = Sha256()
  for ballot in ballots {
    Ballot { scholar_id, scholar, reading: Reading { initial, final, tone }, evidence } = ballot
    texts: [Str] = [scholar_id, scholar, initial, final, tone, evidence]
    for text in texts { hash.add("{text.size}:{text}") }
  }

  codec.hex(hash.digest())
}

// `ticked` has fingerprints, by character id. A refusal has a problem for each character that has
// changed, whose field is that id.
export mutation publish_together(
  user: User,
  edit db: State,
  edit tx: Tx,
  id: Text,
  ticked: Map<Text, Text>,
) {
  access.permit(tx.role, :publish)
  if not access.round(db, user, id).is_closed {
    fail calls.invalid("This round's readings are sealed until it's closed.")
  }

  // This goes through the mutation for one character, so it can't save what that would refuse. Any
  // refusal ends the transaction, which undoes the earlier editions too.
  for (character_id, ballots) in unchanged_ballots(db, user, id, ticked) {
    seen = Seen.of(Docket { ballots, edition_count: 0 })
    publishing.publish(user, edit db, edit tx, character_id, seen, :whole, "")
  }
}

fn unchanged_ballots(
  db: State,
  user: User,
  round_id: Str,
  ticked: Map<Text, Text>,
) -> List<(Text, List<Ballot>)> {
  var unchanged = List<(Text, List<Ballot>)>(), problems = List<calls.CallError>()
  for id, seen in ticked {
    if db.places.get(id)?.round_id != round_id {
      problems.push(calls.invalid("A ticked character is no longer in the round.", field: id))
    } else if access.ballots(db, user, id) is some(ballots)
        and fingerprint(ballots) == seen
        and db.editions.count_under(id) == 0 {
      unchanged.push((id, ballots))
    } else {
      word = access.character(db, user, id).word
      problems.push(calls.invalid("{word.named()} has changed since you looked.", field: id))
    }
  }

  if not problems.is_empty() { fail calls.invalid_fields(problems) }
  unchanged
}
