// Publishing an edition. The editor sends only a choice and a reason. The readings that it records
// are the saved ones, so there's no way to leave one out.
import calls { Seen }
import server/backend { Tx, User }
import ../share/count
import ../share/edition
import ../share/edition { Choice, Edition, Reason }
import ../share/reading { Ballot }
import ../share/visible { says_something }
import ./access
import ./account
import ./ballot_box
import ./state { SavedEdition, State }

// What the editor's decision rests on.
pub data Docket { ballots: List<Ballot>, edition_count: Int }

export mutation publish(
  user: User,
  edit db: State,
  edit tx: Tx,
  id: Text,
  seen: Seen<Docket>,
  choice: Choice,
  reason: Reason,
) {
  spec earlier = (old db).editions.count_under(id)
  spec entered = ballot_box.open((old db).proposals, (old db).names, id)
  spec has_seen_all = seen.value.ballots == entered and seen.value.edition_count == earlier

  // Nobody publishes on readings or editions that changed after they last saw them.
  claim if succeeds { has_seen_all } else { identical(db, old db) }

  // The one edition that's added has what the editor saw, chose and wrote.
  claim if succeeds {
    db.editions.differs_only_at((old db).editions, (id, earlier + 1))
      and db.editions.row((id, earlier + 1)) is some(saved)
      and saved.edition.ballots == seen.value.ballots
      and saved.edition.choice == choice
      and saved.edition.reason == reason
  }

  // Every fair edition is accepted, and no other.
  spec is_repeat = (old db).editions.row((id, earlier))?.edition is some(last)
    and last.ballots == entered
    and last.choice == choice
    and last.reason == reason
  claim succeeds
    == (access.may((old tx).role, :publish)
      and (old db).characters.row(id) is not none
      and not (old db).is_sealed(id)
      and has_seen_all
      and edition.refusal(entered, choice) is none
      and (count.verdict(entered) is :agreed or says_something(reason))
      and not is_repeat)

  access.permit(tx.role, :publish)
  _ = access.character(db, user, id)

  // This comes before `seen` is compared, or an editor could find a sealed reading by guessing.
  if db.is_sealed(id) {
    fail calls.invalid("Its readings are sealed until its round is closed.")
  }

  ballots = access.ballots(db, user, id) else panic("an editor sees every unsealed reading")
  edition_count = db.editions.count_under(id)
  seen.check_unchanged(
    Docket { ballots, edition_count },
    message: "The readings or editions have changed since you looked. Check them, and publish again.",
  )

  if edition.refusal(ballots, choice) is some(why) { fail calls.invalid(why) }
  next = Edition {
    number: edition_count + 1,
    ballots,
    choice,
    reading: edition.chosen_reading(ballots, choice),
    reason,
    editor: account.name_of(db, tx.user_id),
    published_at: tx.now,
  }

  check_worth_publishing(next, access.latest_edition(db, user, id))
  db.editions.insert((id, next.number), SavedEdition { edition: next, editor_id: tx.user_id })
}

fn check_worth_publishing(next: Edition, latest: Edition?) {
  if edition.needs_reason(next.ballots) and not next.has_reason() {
    fail calls.invalid("Give a reason, since the two counts don't agree.", field: "reason")
  }

  last = latest else return
  if last.ballots == next.ballots and last.choice == next.choice and last.reason == next.reason {
    fail calls.invalid("That would only repeat the last edition.")
  }
}
