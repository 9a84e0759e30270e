// Where each character stands, for the first screen.
import fields
import server/backend { User }
import ../share/changes
import ../share/count
import ../share/count { Supported, Verdict }
import ../share/edition { Edition, minority_note }
import ../share/reading { Ballot }
import ../share/roles { Role }
import ../share/word { Word }
import ./access
import ./state { State }

// A character's latest edition, in brief.
pub data Published { outcome: Supported?, minority_readings: Int, has_changes_since: Bool }

// `verdict` is none while the readings are hidden from the viewer. So is `reading_count`, unless
// it's only a seal that hides them.
pub data Listed {
  key id: Text,
  word: Word,
  is_sealed: Bool,
  verdict: Verdict?,
  reading_count: Int?,
  is_unproposed: Bool,  // Whether its parts now give a reading that nobody entered.
  published: Published?,
  needs_viewer: Bool,
}

pub Published is fields.Fields
pub Listed is fields.Fields

pub data Overview { characters: List<Listed>, may_keep: Bool, has_duties: Bool }

// The newest come first.
export query list(user: User, db: State) -> Overview {
  // A member's row for an unpublished character says nothing about its readings.
  claim fails or every row in result.characters {
    if user.role == Role.member.rank and db.editions.count_under(row.id) == 0 {
      row == Listed {
        id: row.id,
        word: row.word,
        is_sealed: false,
        verdict: none,
        reading_count: none,
        is_unproposed: false,
        published: none,
        needs_viewer: false,
      }
    }
  }

  // Nobody's row says how a sealed character's readings count.
  claim fails or every row in result.characters {
    if db.is_sealed(row.id) { row.verdict is none and not row.is_unproposed }
  }

  newest_first = access.characters(db, user).reversed()
  Overview {
    characters: newest_first.map(((id, character)) => listed(db, user, id, character.word)),
    may_keep: access.may(user.role, :keep_characters),
    has_duties: access.may(user.role, :vote) or access.may(user.role, :publish),
  }
}

fn listed(db: State, user: User, id: Str, word: Word) -> Listed {
  visible = access.ballots(db, user, id)
  ballots = visible else []
  published = access.latest_edition(db, user, id).map(edition => in_brief(edition, ballots))
  entered_by = access.entered_by(db, user, id)
  is_unread = not (entered_by else []).has(user.id)
  is_undecided = not ballots.is_empty() and (published?.has_changes_since else true)
  Listed {
    id,
    word,
    is_sealed: access.round_of(db, user, id) is some((_, round)) and not round.is_closed,
    verdict: visible.map(all => count.verdict(all)),
    reading_count: entered_by?.size,
    is_unproposed: count.assembled(ballots) is some(reading)
      and count.supported(ballots, reading).is_unproposed(),
    published,
    needs_viewer: (is_unread and access.may(user.role, :vote))
      or (is_undecided and access.may(user.role, :publish)),
  }
}

fn in_brief(edition: Edition, ballots_now: [Ballot]) -> Published {
  Published {
    outcome: edition.reading.map(reading => count.supported(edition.ballots, reading)),
    minority_readings: minority_note(edition.ballots, edition.reading).size,
    has_changes_since: not changes.between(edition.ballots, ballots_now).is_empty(),
  }
}
