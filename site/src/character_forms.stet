// The editor's forms, which add a character and change its sources.
import editing { Draft }
import router
import ../../share/word { Period }
import ../../src/characters { Dossier }
import ./form_dialog { FormDialog }
import ./layout { Field }

pub view NewCharacterDialog(on.close) {
  <FormDialog form_id="new-character" aria-label="New character" on.close={on.close()}>
    <form
      id="new-character"
      on.submit={
        id = await Server.characters.add(form)
        router.push("/characters/{id}")
      }
    >
      <h2>"New character"</h2>
      <Field
        label="Written form"
        name="glyph"
        lang="zh-Hant-TW"
        required
        autofocus
        autocomplete="off"
      />
      <Field label="Meaning" name="meaning" required autocomplete="off"/>
      <PeriodField/>
      <label>
        "Sources"
        <textarea name="sources"></textarea>
        <small>"Optional: its fanqie spelling, rhyme, or loans into other languages."</small>
      </label>
      <p class="muted">"Only the sources can be changed later."</p>
      <footer>
        <button type="button" on.click={on.close()}>"Cancel"</button>
        <button class="primary">"Add"</button>
      </footer>
    </form>
  </FormDialog>
}

pub view PeriodField() {
  <label>
    "Period to reconstruct"
    <select name="period">
      for period in Period.all key period { <option value={period}>{period.label}</option> }
    </select>
  </label>
}

pub view SourcesDialog(dossier: Dossier, on.close) {
  var draft = Draft.of(dossier.sources)

  <FormDialog form_id="sources" aria-label="The character's sources" on.close={on.close()}>
    <form
      id="sources"
      edits={edit @draft}
      key={dossier.id}
      on.submit={
        await Server.characters.set_sources(dossier.id, form)
        on.close()
      }
    >
      <label>"Sources" <textarea value={edit @draft} autofocus></textarea></label>
      <footer>
        <button type="button" on.click={on.close()}>"Cancel"</button>
        <button class="primary">"Save"</button>
      </footer>
    </form>
  </FormDialog>
}
