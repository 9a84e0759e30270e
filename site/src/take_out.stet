// Takes a character out of a round, from its row in either of the round's tables.
import router
import extra/data_table { Column }
import widgets/dialog
import ../../share/word { Word }
import ../../src/rounds

// The character that the editor is being asked about.
pub data Leaver { id: Text, word: Word }

pub fn take_out_columns(may_take_out: Bool) -> List<Column> {
  if may_take_out { [data_table.actions_column("Actions", width: 88)] } else { [] }
}

pub view TakeOutButton(id: Str, word: Word, on.press: Leaver) {
  <button
    class="small screen-only"
    aria-label="Take out {word.glyph} {word.meaning}"
    on.click={on.press(Leaver { id, word })}
  >
    "Take out"
  </button>
}

// `dialog.confirm` would drop its question if the row went, without saying that it had left.
pub view TakeOutDialog(id: Str, title: Str, leaver: Leaver, on.close) {
  <dialog.AlertDialog aria-labelledby="take-out-question" on.close={on.close()}>
    <form
      on.submit={
        is_emptied = await Server.rounds.take_out(id, leaver.id)
        if is_emptied { router.replace("/rounds") } else { on.close() }
      }
    >
      <h2 id="take-out-question" class="prose">"Take {leaver.word.named()} out of {title}?"</h2>
      <p>
        "It stays on the group's list, with its sources, readings and editions, but can't come back to this round."
      </p>
      <footer>
        <button type="button" autofocus on.click={on.close()}>"Cancel"</button>
        <button class="danger">"Take it out"</button>
      </footer>
    </form>
  </dialog.AlertDialog>
}
