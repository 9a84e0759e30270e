// Where a scholar enters, changes and withdraws their reading.
import calls
import editing { Draft }
import widgets/dialog
import widgets/toasts
import ../../share/reading { Proposal }
import ../../src/characters { Dossier }
import ../../src/readings
import ./part_fields { PartFields }
import ./syllable { Syllable }

pub view OwnReading(dossier: Dossier) {
  var is_editing = false

  <div class="card own-reading screen-only">
    if dossier.own is some(own) and not @is_editing {
      <Entered id={dossier.id} own={own} on.change_it={@is_editing = true}/>
    } else {
      <ReadingForm dossier={dossier} on.close={@is_editing = false}/>
    }
  </div>
}

view Entered(id: Str, own: Proposal, on.change_it) {
  live decision = calls.deciding_on(own)

  <div class="row">
    <h2>"Your reading"</h2>
    <Syllable reading={own.reading}/>
    <div class="row end">
      <button on.click={on.change_it()}>"Change"</button>
      <button
        class="ghost"
        on.click={
          detail = "It will stop counting, but stays in any edition that's already published."
          if await dialog.confirm(
            "Withdraw your reading?",
            detail: detail,
            accept: "Withdraw it",
            is_destructive: true,
          ) {
            await Server.readings.withdraw(id, @decision.seen)
          }
        }
      >
        "Withdraw"
      </button>
    </div>
  </div>
}

view ReadingForm(dossier: Dossier, on.close) {
  var draft = Draft.of(dossier.own)

  // Straight after a save, this knows if the character has left its round, and `dossier` may not.
  live latest = Server.characters.one(dossier.id)

  <form
    edits={edit @draft}
    key={dossier.id}
    on.submit={
      await Server.readings.save(dossier.id, form)
      fate = if (@latest else dossier).round?.is_sealed == true {
        "saved and sealed"
      } else {
        "counted"
      }
      toasts.show("Your reading has been {fate}.", kind: :success)
      on.close()
    }
  >
    <hgroup>
      <h2>"Your reading"</h2>
      <p>
        "Parts are compared as exact text, so kh and kʰ are different votes. Write ∅ for a part that's absent."
      </p>
    </hgroup>
    <PartFields reading={edit @draft.reading} ballots={dossier.ballots else []}/>
    <div>
      <label>
        "Your evidence"
        <textarea value={edit @draft.evidence} rows="2"></textarea>
      </label>
      <small class="muted">"Optional. It's published with your reading and your name."</small>
    </div>
    <footer>
      <button class="primary">"Save my reading"</button>
      if dossier.own is not none {
        <button type="button" on.click={on.close()}>"Cancel"</button>
      }
    </footer>
  </form>
}
