// Publishing an edition. The editor sends only a choice and a reason. The readings that it records
// are the saved ones, so there's no way to leave one out.
import calls { Seen }
import server/backend { Tx, User }
import ../share/edition
import ../share/edition { Choice, Edition, Reason }
import ../share/reading { Ballot }
import ./access
import ./account
import ./state { SavedEdition, State }

// What the editor's decision rests on.
pub data Docket { ballots: List<Ballot>, edition_count: Int }

export mutation publish(
  user: User,
  edit db: State,
  edit tx: Tx,
  id: Text,
  seen: Seen<Docket>,
  choice: Choice,
  reason: Reason,
) {
  access.permit(tx.role, :publish)
  _ = access.character(db, user, id)
  ballots = access.ballots(db, user, id) else panic("an editor sees every reading")
  edition_count = db.editions.count_under(id)
  seen.check_unchanged(
    Docket { ballots, edition_count },
    message: "The readings or editions have changed since you looked. Check them, and publish again.",
  )

  if edition.refusal(ballots, choice) is some(why) { fail calls.invalid(why) }
  next = Edition {
    number: edition_count + 1,
    ballots,
    choice,
    reading: edition.chosen_reading(ballots, choice),
    reason,
    editor: account.name_of(db, tx.user_id),
    published_at: tx.now,
  }

  check_worth_publishing(next, access.latest_edition(db, user, id))
  db.editions.insert((id, next.number), SavedEdition { edition: next, editor_id: tx.user_id })
}

fn check_worth_publishing(next: Edition, latest: Edition?) {
  if edition.needs_reason(next.ballots) and not next.has_reason() {
    fail calls.invalid("Give a reason, since the two counts don't agree.", field: "reason")
  }

  last = latest else return
  if last.ballots == next.ballots and last.choice == next.choice and last.reason == next.reason {
    fail calls.invalid("That would only repeat the last edition.")
  }
}
