// A closed round, as its meeting goes through it.
import calls { CallError, Seen }
import codec
import fields
import sha256 { Sha256 }
import server/backend { Tx, User }
import ../share/count
import ../share/count { Verdict }
import ../share/reading { Ballot, Reading }
import ../share/word { Word }
import ./access
import ./lookalikes
import ./lookalikes { Lookalikes }
import ./publishing
import ./publishing { Docket }
import ./state { SavedEdition, State }

pub data Item {
  key id: Text,
  word: Word,
  ballots: List<Ballot>,
  fingerprint: Text,
  lookalikes: List<Lookalikes>,
  is_published: Bool,
}

pub Item is fields.Fields

// What needs the most discussion comes first.
table turn(verdict: Verdict) -> Int {
  :split       => 0
  :tied        => 1
  :agreed      => 2
  :no_readings => 3
}

// An open round has no items, since its ballots are sealed.
export query items(user: User, db: State, id: Text) -> List<Item> {
  claim fails or every item in result {
    not db.is_sealed(item.id) and access.ballots(db, user, item.id) == item.ballots
  }

  in_order = access.round_words(db, user, id).filter_map(((character_id, word)) => {
    ballots = try access.ballots(db, user, character_id)
    Item {
      id: character_id,
      word,
      ballots,
      fingerprint: fingerprint(ballots),
      lookalikes: lookalikes.find(ballots),
      is_published: db.editions.count_under(character_id) > 0,
    }
  })

  in_order.sorted_by(item => turn(count.verdict(item.ballots)))
}

// The editor sends these back to say what they saw, since a round's ballots may not fit in one
// request.
fn fingerprint(ballots: [Ballot]) -> Text {
  var hash = Sha256()
  for ballot in ballots {
    Ballot { scholar_id, scholar, reading: Reading { initial, final, tone }, evidence } = ballot
    texts: [Str] = [scholar_id, scholar, initial, final, tone, evidence]
    for text in texts { hash.add("{text.size}:{text}") }
  }

  codec.hex(hash.digest())
}

// `ticked` has fingerprints, by character id. A refusal has a problem for each character that has
// changed, whose field is that id. It ends the transaction, so the others aren't published either.
export mutation publish_together(
  user: User,
  edit db: State,
  edit tx: Tx,
  id: Text,
  ticked: Map<Text, Text>,
) {
  // Each ticked character gets a first edition, with no reason, of the readings that the editor
  // saw.
  claim fails or every ticked_id, seen in ticked {
    (old db).editions.row((ticked_id, 1)) is none
      and is_published_as_seen(db.editions.row((ticked_id, 1)), seen)
  }

  // Nothing else is published, so an unticked character never is.
  claim every key: (Text, Int) {
    (ticked.has(key.0) and key.1 == 1) or db.editions.row(key) == (old db).editions.row(key)
  }

  access.permit(tx.role, :publish)
  if not access.round(db, user, id).is_closed {
    fail calls.invalid("This round's readings are sealed until it's closed.")
  }

  var problems = List<CallError>()
  for character_id, seen in ticked {
    invariant every other, print in ticked {
      (was, now) = ((old db).editions.row((other, 1)), db.editions.row((other, 1)))
      if _rest.has(other) {
        now == was
      } else if problems.is_empty() {
        was is none and is_published_as_seen(now, print)
      }
    }

    publish_first(user, edit db, edit tx, id, character_id, seen) catch CallError(refusal) {
      problems.push(calls.invalid(refusal.message, field: character_id))
    }
  }

  if not problems.is_empty() { fail calls.invalid_fields(problems) }
}

// This goes through the mutation for one character, so it can't save what that would refuse.
fn publish_first(user: User, edit db: State, edit tx: Tx, round_id: Str, id: Text, seen: Str) {
  claim fails
    or ((old db).editions.row((id, 1)) is none
      and is_published_as_seen(db.editions.row((id, 1)), seen))
  claim db.editions.differs_only_at((old db).editions, (id, 1))

  if not access.is_in_round(db, tx.role, round_id, id) {
    name = db.characters.get(id)?.word.named() else "A ticked character"
    fail calls.invalid("{name} is no longer in the round.")
  }

  ballots = access.ballots(db, user, id) else panic("an editor sees a closed round's readings")
  if fingerprint(ballots) != seen or db.editions.count_under(id) > 0 {
    word = access.character(db, user, id).word
    fail calls.invalid("{word.named()} has changed since you looked.")
  }

  docket = Docket { ballots, edition_count: 0 }
  publishing.publish(user, edit db, edit tx, id, Seen.of(docket), :whole, "")
}

spec fn is_published_as_seen(saved: SavedEdition?, seen: Str) -> Bool {
  saved?.edition is some(first)
    and fingerprint(first.ballots) == seen
    and count.verdict(first.ballots) is :agreed
    and first.reason == ""
}
