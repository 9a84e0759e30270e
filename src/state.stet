// What the server saves, and the rules that it follows. Rows are held in memory, and each change is
// synced to a log on disk before the reply is sent.
import server/members
import server/private_rows { Private }
import server/saved_state
import server/store
import ../share/edition { Edition }
import ../share/reading { Evidence, Reading }
import ../share/roles { Role }
import ../share/visible { is_all_ignorable }
import ../share/word { Period, Sources, Word }
import ./ballot_box
import ./edition_rules

// A form shows the message that follows each `where`.
pub type UserName = Text
  where not is_all_ignorable(it) and it.char_count() <= 100, "Enter a name of up to 100 characters."

pub data Character { word: Word, sources: Sources }

pub data SavedProposal { reading: Reading, evidence: Evidence }

pub data SavedEdition { edition: Edition, editor_id: Text }

pub type Title = Text
  where not is_all_ignorable(it) and it.char_count() <= 60, "Enter a title of 1 to 60 characters."

pub data Round { title: Title, period: Period, is_closed: Bool }

// Where a character is in its round. One that leaves makes a gap in the positions.
pub data Place { round_id: Text, position: Int }

pub data PlaceIndexes { round: store.Index<Text> }

pub PlaceIndexes is store.Indexes<Text, Place> {
  fn add_keys(edit self, _key: Text, place: Place) { @round.add(place.round_id) }
}

// By user id. These are shown to others, and email addresses aren't.
pub type Names = store.Table<Text, UserName>

// By character id and scholar id, so a scholar can't have two readings of a character.
pub type Proposals = store.Table<(Text, Text), Private<SavedProposal>>

pub type State {
  pub names: Names = store.Table(),
  pub characters: store.Table<Text, Character> = store.Table(),  // by id
  pub proposals: Proposals = store.Table(),
  // By character id and edition number.
  pub editions: store.Table<(Text, Int), SavedEdition> = store.Table(),
  pub rounds: store.Table<Text, Round> = store.Table(),  // by id
  // By character id, so a character can't be in two rounds.
  pub places: store.Table<Text, Place, store.InMemory, PlaceIndexes> = store.Table(),
}

// Whether anyone's work depends on this character.
pub fn State.is_in_use(self, character_id: Str) -> Bool {
  // The mutation that removes a character and the rule that checks it both use this.
  claim every scholar_id: Text { result or @proposals.row((character_id, scholar_id)) is none }
  claim every number: Int { result or @editions.row((character_id, number)) is none }
  claim if result {
    (any scholar_id: Text { @proposals.row((character_id, scholar_id)) is not none })
      or (any number: Int { @editions.row((character_id, number)) is not none })
  }

  @proposals.count_under(character_id) > 0 or @editions.count_under(character_id) > 0
}

// Whether this character is in a round that hasn't been closed.
pub fn State.is_sealed(self, character_id: Str) -> Bool {
  // The queries that hide readings and the claims about them both use this.
  claim if @places.row(character_id) is some(placed) {
    result != (@rounds.row(placed.round_id) is some(round) and round.is_closed)
  } else {
    not result
  }

  place = @places.get(character_id) else return false
  @rounds.get(place.round_id)?.is_closed != true
}

pub fn State.round_size(self, round_id: Str) -> Int { @places.count_by(it => it.round, round_id) }

// The other characters keep their places, and an emptied round goes.
pub fn State.leave_round(edit self, character_id: Str) {
  place = @places.get(character_id) else return
  @places.remove(character_id)
  if @round_size(place.round_id) == 0 { @rounds.remove(place.round_id) }
}

pub State is store.Tables

pub const database = saved_state.Database<State>.new()

// Users sign in with an email address that they've shown is theirs. Their session is in a cookie.
pub const store_options: saved_state.Options = saved_state.Options {
  members: members.Options {
    token_transport: :cookie,
    names: :confirmed_emails,
    // So that an admin who leaves can be removed by another.
    top_role: Role.admin.rank,
  },
}

pub State is saved_state.Stored {
  keeps_members = true
  keeps_jobs = true
  staff_role = Role.admin.rank  // The lowest rank for an export that takes `Staff`.

  // This runs after every change, whichever mutation, job or sign-up made it. If a rule is broken,
  // nothing is saved. Most of the rules are below, in a function for each subject.
  //
  // Every rule and invariant is checked as the server runs, and most are proved too:
  // - `keeps_rule` makes the check. The `proved require` after it never runs, but has `stet prove`
  //   show that no change in this program can fail it. Write a new rule this way.
  // - `guard_rule` makes only the check. It's for a rule that has no proof, and its comment says
  //   why.
  fn rules(before: State, after: State, edit tx: saved_state.Tx) {
    // A new table won't compile until it's listed here, as a reminder to give it rules.
    State { names, characters: _, proposals: _, editions: _, rounds: _, places: _ } = after

    // Keep a `proved require` in this function itself. Only then are those below proved of each
    // mutation, and not of any two states at all.
    by_owner_or_admin = tx.keeps_rule(
      "only an admin can set someone else's name",
      names.all_changes(before.names, (member_id, _, _) => member_id == tx.user_id)
        or tx.role >= Role.admin.rank,
    )
    proved require by_owner_or_admin

    check_characters(before, after, edit tx)
    check_readings(before, after, edit tx)
    check_publishing(before, after, edit tx)
    check_edition_contents(before, after, edit tx)
    check_rounds(before, after, edit tx)
    check_seal(before, after, edit tx)
  }

  // These run after every change too, and on all the rows that another build has saved.
  fn invariants(before: State, after: State, edit checks: saved_state.Checks) {
    State { characters, proposals, editions, rounds, places, .. } = after

    has_character = checks.keeps_rule(
      "a reading is of a listed character",
      proposals.all_changes(
        before.proposals,
        (key, _, now) => now is none or characters.has(key.0),
      ),
    )
    proved require has_character

    matches_key = checks.keeps_rule(
      "an edition is saved under its own number",
      editions.all_changes(before.editions, (key, _, now) => {
        now is none or now?.edition.number == key.1
      }),
    )
    proved require matches_key

    // Keys are distinct, so numbers that all lie between 1 and their count leave no gap.
    has_no_gap = checks.keeps_rule(
      "editions are numbered from 1, with no gap",
      editions.all_changes(before.editions, (key, _, now) => {
        now is not none and 1 <= key.1 <= editions.count_under(key.0)
      }),
    )
    proved require has_no_gap

    // A proof would have to follow a round's pasted lines, and `rounds.read_joiners` has no claims.
    is_listed = places.all_changes(before.places, (id, _, now) => now is none or characters.has(id))
      and characters.all_changes(
        before.characters,
        (id, _, now) => now is not none or not places.has(id),
      )
    checks.guard_rule("a round's characters are listed", is_listed)

    // A proof starts from any saved rows at all, and this only holds if it held before the change.
    has_characters = rounds.all_changes(before.rounds, (id, _, _) => after.is_round_if_filled(id))
      and places.all_old_rows(before.places, place => after.is_round_if_filled(place.round_id))
      and places.all_new_values(before.places, place => place.round_id, id => rounds.has(id))
    checks.guard_rule("a round exists just while it has characters", has_characters)
  }
}

fn State.is_round_if_filled(self, id: Str) -> Bool { @rounds.has(id) == (@round_size(id) > 0) }

fn is_editor(rank: Int) -> Bool { rank == Role.editor.rank or rank == Role.admin.rank }

fn check_characters(before: State, after: State, edit tx: saved_state.Tx) {
  by_editor = tx.keeps_rule(
    "only an editor keeps the list of characters",
    after.characters.all_changes(before.characters, (_, _, _) => is_editor(tx.role)),
  )
  proved require by_editor

  same_word = tx.keeps_rule(
    "a character's form, meaning and period don't change",
    after.characters.all_changes(before.characters, (_, was, now) => {
      was is none or now is none or was?.word == now?.word
    }),
  )
  proved require same_word

  stays_listed = tx.keeps_rule(
    "a character that's in use isn't removed",
    after.characters.all_changes(before.characters, (id, _, now) => {
      now is not none or not after.is_in_use(id)
    }),
  )
  proved require stays_listed
}

fn check_readings(before: State, after: State, edit tx: saved_state.Tx) {
  by_its_scholar = tx.keeps_rule(
    "only its scholar enters, alters or removes a reading",
    after.proposals.all_changes(before.proposals, (key, _, _) => {
      key.1 == tx.user_id and tx.role == Role.scholar.rank
    }),
  )
  proved require by_its_scholar
}

fn check_publishing(before: State, after: State, edit tx: saved_state.Tx) {
  stays_as_it_was = tx.keeps_rule(
    "an edition is never changed or removed",
    after.editions.all_old_rows(before.editions, _ => false),
  )
  proved require stays_as_it_was

  is_signed = tx.keeps_rule(
    "only an editor publishes",
    after.editions.all_new_values(
      before.editions,
      saved => saved.editor_id,
      id => id == tx.user_id and is_editor(tx.role),
    ),
  )
  proved require is_signed

  is_credited = tx.keeps_rule(
    "an edition says who published it, and when",
    after.editions.all_changes(before.editions, (_, _, now) => {
      saved = now else return true
      after.names.get(tx.user_id) == saved.edition.editor and saved.edition.published_at == tx.now
    }),
  )
  proved require is_credited
}

fn check_edition_contents(before: State, after: State, edit tx: saved_state.Tx) {
  is_complete = tx.keeps_rule(
    "an edition holds every reading as it stood",
    after.editions.all_changes(before.editions, (key, _, now) => {
      saved = now else return true
      saved.edition.ballots == ballot_box.open(after.proposals, after.names, key.0)
    }),
  )
  proved require is_complete

  is_counted = tx.keeps_rule(
    "an edition follows one of the counts",
    after.editions.all_new_values(before.editions, it => it.edition, edition_rules.follows_a_count),
  )
  proved require is_counted

  is_explained = tx.keeps_rule(
    "unless the counts agree, there's a reason",
    after.editions.all_new_values(before.editions, it => it.edition, edition_rules.is_explained),
  )
  proved require is_explained
}

fn check_rounds(before: State, after: State, edit tx: saved_state.Tx) {
  by_editor = tx.keeps_rule(
    "only an editor keeps the rounds",
    after.rounds.all_changes(before.rounds, (_, _, _) => is_editor(tx.role))
      and after.places.all_changes(before.places, (_, _, _) => is_editor(tx.role)),
  )
  proved require by_editor

  // A proof would have to follow a round's pasted lines, and `rounds.read_joiners` has no claims.
  tx.guard_rule(
    "a character that's in use doesn't join a round",
    after.places.all_changes(before.places, (id, was, _) => {
      was is not none or not after.is_in_use(id)
    }),
  )

  stays_in_place = tx.keeps_rule(
    "a character keeps its place until it leaves",
    after.places.all_changes(before.places, (_, was, now) => was is none or now is none),
  )
  proved require stays_in_place
}

fn check_seal(before: State, after: State, edit tx: saved_state.Tx) {
  leaves_unread = tx.keeps_rule(
    "a character with a sealed reading doesn't leave",
    after.places.all_changes(before.places, (id, _, _) => {
      not before.is_sealed(id) or not after.is_in_use(id)
    }),
  )
  proved require leaves_unread

  only_closes = tx.keeps_rule(
    "a round begins open, and changes only by closing",
    after.rounds.all_changes(before.rounds, (_, was, now) => match (was, now) {
      (some(earlier), some(later)) => later == Round { ..earlier, is_closed: true }
      (none, some(opened)) => not opened.is_closed
      else => true
    }),
  )
  proved require only_closes

  is_unsealed = tx.keeps_rule(
    "a sealed character isn't published",
    after.editions.all_changes(before.editions, (key, _, _) => not after.is_sealed(key.0)),
  )
  proved require is_unsealed
}
