// A closed round, as its meeting goes through it.
import fields
import server/backend { User }
import ../share/count
import ../share/count { Verdict }
import ../share/reading { Ballot }
import ../share/word { Word }
import ./access
import ./lookalikes
import ./lookalikes { Lookalikes }
import ./state { State }

pub data Item {
  key id: Text,
  word: Word,
  ballots: List<Ballot>,
  lookalikes: List<Lookalikes>,
  is_published: Bool,
}

pub Item is fields.Fields

// What needs the most discussion comes first.
table turn(verdict: Verdict) -> Int {
  :split       => 0
  :tied        => 1
  :agreed      => 2
  :no_readings => 3
}

// An open round has no items, since its ballots are sealed.
export query items(user: User, db: State, id: Text) -> List<Item> {
  in_order = access.round_words(db, user, id).filter_map(((character_id, word)) => {
    ballots = try access.ballots(db, user, character_id)
    Item {
      id: character_id,
      word,
      ballots,
      lookalikes: lookalikes.find(ballots),
      is_published: db.editions.count_under(character_id) > 0,
    }
  })

  in_order.sorted_by(item => turn(count.verdict(item.ballots)))
}
