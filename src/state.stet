// What the server saves, and the rules that it follows. Rows are held in memory, and each change is
// synced to a log on disk before the reply is sent.
import server/members
import server/private_rows { Private }
import server/saved_state
import server/store
import ../share/edition { Edition }
import ../share/reading { Evidence, Reading }
import ../share/roles { Role }
import ../share/visible { is_all_ignorable }
import ../share/word { Period, Sources, Word }
import ./ballot_box
import ./edition_rules

// A form shows the message that follows each `where`.
pub type UserName = Text
  where not is_all_ignorable(it) and it.char_count() <= 100, "Enter a name of up to 100 characters."

pub data Character { word: Word, sources: Sources }

pub data SavedProposal { reading: Reading, evidence: Evidence }

pub data SavedEdition { edition: Edition, editor_id: Text }

pub type Title = Text
  where not is_all_ignorable(it) and it.char_count() <= 60, "Enter a title of 1 to 60 characters."

pub data Round { title: Title, period: Period, is_closed: Bool }

// Where a character is in its round. One that leaves makes a gap in the positions.
pub data Place { round_id: Text, position: Int }

pub data PlaceIndexes { round: store.Index<Text> }

pub PlaceIndexes is store.Indexes<Text, Place> {
  fn add_keys(edit self, _key: Text, place: Place) { @round.add(place.round_id) }
}

// By user id. These are shown to others, and email addresses aren't.
pub type Names = store.Table<Text, UserName>

// By character id and scholar id, so a scholar can't have two readings of a character.
pub type Proposals = store.Table<(Text, Text), Private<SavedProposal>>

pub type State {
  pub names: Names = store.Table(),
  pub characters: store.Table<Text, Character> = store.Table(),  // by id
  pub proposals: Proposals = store.Table(),
  // By character id and edition number.
  pub editions: store.Table<(Text, Int), SavedEdition> = store.Table(),
  pub rounds: store.Table<Text, Round> = store.Table(),  // by id
  // By character id, so a character can't be in two rounds.
  pub places: store.Table<Text, Place, store.InMemory, PlaceIndexes> = store.Table(),
}

// Whether anyone's work depends on this character.
pub fn State.is_in_use(self, character_id: Str) -> Bool {
  // The mutation that removes a character and the rule that checks it both use this.
  claim every scholar_id: Text { result or @proposals.row((character_id, scholar_id)) is none }
  claim every number: Int { result or @editions.row((character_id, number)) is none }
  claim if result {
    (any scholar_id: Text { @proposals.row((character_id, scholar_id)) is not none })
      or (any number: Int { @editions.row((character_id, number)) is not none })
  }

  @proposals.count_under(character_id) > 0 or @editions.count_under(character_id) > 0
}

// Whether this character is in a round that hasn't been closed.
pub fn State.is_sealed(self, character_id: Str) -> Bool {
  // The queries that hide readings and the claims about them both use this.
  claim if @places.row(character_id) is some(placed) {
    result != (@rounds.row(placed.round_id) is some(round) and round.is_closed)
  } else {
    not result
  }

  place = @places.get(character_id) else return false
  @rounds.get(place.round_id)?.is_closed != true
}

pub fn State.round_size(self, round_id: Str) -> Int { @places.count_by(it => it.round, round_id) }

// The other characters keep their places, and an emptied round goes.
pub fn State.leave_round(edit self, character_id: Str) {
  place = @places.get(character_id) else return
  @places.remove(character_id)
  if @round_size(place.round_id) == 0 { @rounds.remove(place.round_id) }
}

pub State is store.Tables

pub const database = saved_state.Database<State>.new()

// Users sign in with an email address that they've shown is theirs. Their session is in a cookie.
pub const store_options: saved_state.Options = saved_state.Options {
  members: members.Options {
    token_transport: :cookie,
    names: :confirmed_emails,
    // So that an admin who leaves can be removed by another.
    top_role: Role.admin.rank,
  },
}

pub State is saved_state.Stored {
  keeps_members = true
  keeps_jobs = true
  staff_role = Role.admin.rank  // The lowest rank for an export that takes `Staff`.

  // This runs after every change, whichever mutation, job or sign-up made it. If a rule is broken,
  // nothing is saved.
  fn rules(before: State, after: State, edit tx: saved_state.Tx) {
    State { names, characters, proposals, editions, rounds, places } = after

    only_own_name = names.all_changes(before.names, (member_id, _, _) => member_id == tx.user_id)
    tx.guard_rule(
      "only an admin can set someone else's name",
      only_own_name or tx.role >= Role.admin.rank,
    )

    is_editor = tx.role == Role.editor.rank or tx.role == Role.admin.rank
    by_editor = characters.all_changes(before.characters, (_, _, _) => is_editor)
    kept_by_editor = tx.keeps_rule("only an editor keeps the list of characters", by_editor)
    proved require kept_by_editor

    same_word = characters.all_changes(before.characters, (_, was, now) => {
      was is none or now is none or was?.word == now?.word
    })

    kept_same_word = tx.keeps_rule("a character's form, meaning and period don't change", same_word)
    proved require kept_same_word

    stays_listed = characters.all_changes(
      before.characters,
      (id, _, now) => now is not none or not after.is_in_use(id),
    )
    kept_listed = tx.keeps_rule("a character that's in use isn't removed", stays_listed)
    proved require kept_listed

    by_its_scholar = proposals.all_changes(before.proposals, (key, _, _) => {
      key.1 == tx.user_id and tx.role == Role.scholar.rank
    })

    kept_readings =
      tx.keeps_rule("only its scholar enters, alters or removes a reading", by_its_scholar)
    proved require kept_readings

    stays_as_it_was = editions.all_old_rows(before.editions, _ => false)
    kept_editions = tx.keeps_rule("an edition is never changed or removed", stays_as_it_was)
    proved require kept_editions

    is_signed = editions.all_new_values(
      before.editions,
      saved => saved.editor_id,
      id => id == tx.user_id and is_editor,
    )
    kept_signed = tx.keeps_rule("only an editor publishes", is_signed)
    proved require kept_signed

    is_credited = editions.all_changes(before.editions, (_, _, now) => {
      saved = now else return true
      names.get(tx.user_id) == saved.edition.editor and saved.edition.published_at == tx.now
    })

    kept_credited = tx.keeps_rule("an edition says who published it, and when", is_credited)
    proved require kept_credited

    is_complete = editions.all_changes(before.editions, (key, _, now) => {
      saved = now else return true
      saved.edition.ballots == ballot_box.open(proposals, names, key.0)
    })

    kept_complete = tx.keeps_rule("an edition holds every reading as it stood", is_complete)
    proved require kept_complete

    is_counted = editions.all_new_values(
      before.editions,
      saved => saved.edition,
      edition_rules.follows_a_count,
    )
    kept_counted = tx.keeps_rule("an edition follows one of the counts", is_counted)
    proved require kept_counted

    is_explained =
      editions.all_new_values(before.editions, saved => saved.edition, edition_rules.is_explained)
    kept_explained = tx.keeps_rule("unless the counts agree, there's a reason", is_explained)
    proved require kept_explained

    rounds_by_editor = rounds.all_changes(before.rounds, (_, _, _) => is_editor)
      and places.all_changes(before.places, (_, _, _) => is_editor)
    kept_rounds = tx.keeps_rule("only an editor keeps the rounds", rounds_by_editor)
    proved require kept_rounds

    joins_unread = places.all_changes(before.places, (id, was, _) => {
      was is not none or not after.is_in_use(id)
    })

    tx.guard_rule("a character that's in use doesn't join a round", joins_unread)

    stays_in_place = places.all_changes(before.places, (_, was, now) => was is none or now is none)
    kept_in_place = tx.keeps_rule("a character keeps its place until it leaves", stays_in_place)
    proved require kept_in_place

    leaves_unread = places.all_changes(before.places, (id, _, _) => {
      not before.is_sealed(id) or not after.is_in_use(id)
    })

    kept_sealed = tx.keeps_rule("a character with a sealed reading doesn't leave", leaves_unread)
    proved require kept_sealed

    only_closes = rounds.all_changes(before.rounds, (_, was, now) => match (was, now) {
      (some(earlier), some(later)) => later == Round { ..earlier, is_closed: true }
      (none, some(opened)) => not opened.is_closed
      else => true
    })

    kept_closed = tx.keeps_rule("a round begins open, and changes only by closing", only_closes)
    proved require kept_closed

    is_unsealed = editions.all_changes(before.editions, (key, _, _) => not after.is_sealed(key.0))
    kept_seal = tx.keeps_rule("a sealed character isn't published", is_unsealed)
    proved require kept_seal
  }

  // These run after every change too, and on all the rows that another build has saved.
  fn invariants(before: State, after: State, edit checks: saved_state.Checks) {
    State { characters, proposals, editions, rounds, places, .. } = after

    has_character =
      proposals.all_changes(before.proposals, (key, _, now) => now is none or characters.has(key.0))
    kept_character = checks.keeps_rule("a reading is of a listed character", has_character)
    proved require kept_character

    matches_key = editions.all_changes(before.editions, (key, _, now) => {
      now is none or now?.edition.number == key.1
    })

    kept_number = checks.keeps_rule("an edition is saved under its own number", matches_key)
    proved require kept_number

    // Keys are distinct, so numbers that all lie between 1 and their count leave no gap.
    has_no_gap = editions.all_changes(before.editions, (key, _, now) => {
      now is not none and 1 <= key.1 <= editions.count_under(key.0)
    })

    kept_in_order = checks.keeps_rule("editions are numbered from 1, with no gap", has_no_gap)
    proved require kept_in_order

    is_listed = places.all_changes(before.places, (id, _, now) => now is none or characters.has(id))
      and characters.all_changes(
        before.characters,
        (id, _, now) => now is not none or not places.has(id),
      )
    checks.guard_rule("a round's characters are listed", is_listed)

    has_characters = rounds.all_changes(before.rounds, (id, _, _) => after.is_round_if_filled(id))
      and places.all_old_rows(before.places, place => after.is_round_if_filled(place.round_id))
      and places.all_new_values(before.places, place => place.round_id, id => rounds.has(id))
    checks.guard_rule("a round exists just while it has characters", has_characters)
  }
}

fn State.is_round_if_filled(self, id: Str) -> Bool { @rounds.has(id) == (@round_size(id) > 0) }
