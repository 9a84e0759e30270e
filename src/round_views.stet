// The rounds, and how far the scholars have got. Nothing here opens a reading.
import fields
import server/backend { User }
import ../share/word { Period, Word }
import ./access
import ./account
import ./readings
import ./state { database, State }

pub data ListedRound { key id: Text, title: Text, period: Period, size: Int, is_closed: Bool }

pub ListedRound is fields.Fields

pub data RoundList { rounds: List<ListedRound>, may_keep: Bool }

// The newest come first.
export query list(user: User, db: State) -> RoundList {
  rounds = access.rounds(db, user).reversed().map(((id, round)) => ListedRound {
    id,
    title: round.title,
    period: round.period,
    size: db.round_size(id),
    is_closed: round.is_closed,
  })

  RoundList { rounds, may_keep: access.may(user.role, :keep_rounds) }
}

// A character, and the names of those who have entered a reading of it.
pub data Turnout { key id: Text, word: Word, scholars: List<Text> }

pub Turnout is fields.Fields

pub data Progress { key scholar_id: Text, scholar: Text, entered: Int }

pub data RoundView {
  title: Text,
  period: Period,
  is_closed: Bool,
  characters: List<Turnout>,
  progress: List<Progress>,
  may_vote: Bool,
  may_publish: Bool,
  may_keep: Bool,
}

export query one(user: User, id: Text) -> RoundView {
  voter_ids = readings.voter_ids()  // These are read first, so that `db` has each one's name.
  db = database.state()
  round = access.round(db, user, id)
  var entered = Map<Text, Int>(), characters = List<Turnout>()
  for (character_id, word) in access.round_words(db, user, id) {
    scholar_ids = access.entered_by(db, user, character_id) else panic("only members may not")
    for scholar_id in scholar_ids { entered.get_or_insert(scholar_id, 0) += 1 }
    scholars = scholar_ids.map(scholar_id => Text(account.name_of(db, scholar_id)))
    characters.push(Turnout { id: character_id, word, scholars })
  }

  RoundView {
    title: round.title,
    period: round.period,
    is_closed: round.is_closed,
    characters,
    progress: voter_ids.map(scholar_id => Progress {
      scholar_id,
      scholar: account.name_of(db, scholar_id),
      entered: entered.get(scholar_id) else 0,
    }),
    may_vote: access.may(user.role, :vote),
    may_publish: access.may(user.role, :publish),
    may_keep: access.may(user.role, :keep_rounds),
  }
}
