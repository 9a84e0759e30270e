// What the server saves, and the rules that it follows. Rows are held in memory, and each change is
// synced to a log on disk before the reply is sent.
import server/members
import server/private_rows { Private }
import server/saved_state
import server/store
import ../share/reading { Evidence, Reading }
import ../share/roles { Role }
import ../share/visible { says_something }
import ../share/word { Sources, Word }

// A form shows the message that follows each `where`.
pub type UserName = Text
  where says_something(it) and it.char_count() <= 100, "Enter a name of up to 100 characters."

pub data Character { word: Word, sources: Sources }

pub data SavedProposal { reading: Reading, evidence: Evidence }

// By user id. These are shown to others, and email addresses aren't.
pub type Names = store.Table<Text, UserName>

// By character id and scholar id, so a scholar can't have two readings of a character.
pub type Proposals = store.Table<(Text, Text), Private<SavedProposal>>

pub type State {
  pub names: Names = store.Table(),
  pub characters: store.Table<Text, Character> = store.Table(),  // by id
  pub proposals: Proposals = store.Table(),
}

// Whether anyone's work depends on this character.
pub fn State.is_in_use(self, character_id: Str) -> Bool { @proposals.count_under(character_id) > 0 }

pub State is store.Tables

pub const database = saved_state.Database<State>.new()

// Users sign in with an email address that they've shown is theirs. Their session is in a cookie.
pub const store_options: saved_state.Options = saved_state.Options {
  members: members.Options {
    token_transport: :cookie,
    names: :confirmed_emails,
    // So that an admin who leaves can be removed by another.
    top_role: Role.admin.rank,
  },
}

pub State is saved_state.Stored {
  keeps_members = true
  keeps_jobs = true
  staff_role = Role.admin.rank  // The lowest rank for an export that takes `Staff`.

  // This runs after every change, whichever mutation, job or sign-up made it. If a rule is broken,
  // nothing is saved.
  fn rules(before: State, after: State, edit tx: saved_state.Tx) {
    State { names, characters, proposals } = after

    only_own_name = names.all_changes(before.names, (member_id, _, _) => member_id == tx.user_id)
    tx.guard_rule(
      "only an admin can set someone else's name",
      only_own_name or tx.role >= Role.admin.rank,
    )

    is_editor = tx.role == Role.editor.rank or tx.role == Role.admin.rank
    by_editor = characters.all_changes(before.characters, (_, _, _) => is_editor)
    kept_by_editor = tx.keeps_rule("only an editor keeps the list of characters", by_editor)
    proved require kept_by_editor

    same_word = characters.all_changes(before.characters, (_, was, now) => {
      was is none or now is none or was?.word == now?.word
    })

    kept_same_word = tx.keeps_rule("a character's form, meaning and period don't change", same_word)
    proved require kept_same_word

    stays_listed = characters.all_changes(
      before.characters,
      (id, _, now) => now is not none or not after.is_in_use(id),
    )
    kept_listed = tx.keeps_rule("a character that's in use isn't removed", stays_listed)
    proved require kept_listed

    by_its_scholar = proposals.all_changes(before.proposals, (key, _, _) => {
      key.1 == tx.user_id and tx.role == Role.scholar.rank
    })

    kept_readings =
      tx.keeps_rule("only its scholar enters, alters or removes a reading", by_its_scholar)
    proved require kept_readings
  }
}
