// Where a scholar enters their readings for a whole round.
import icons { Icon }
import router
import widgets/toasts
import ../../share/reading { Slot }
import ../../src/worksheet { Filling, SavedRow, TypedRow }
import ./form_dialog { FormDialog }
import ./layout { Shell }
import ./part_fields { SymbolKeys }
import ./paste_field { PasteField }
import ./refusals { problems_by_id }
import ./worksheet_rows { fresh_rows, read_back }
import ./worksheet_table { WorksheetTable }

view WorksheetScreen(id: Text) at "/rounds/{id}/worksheet" in Shell {
  live sheet = await Server.worksheet.sheet(id)
  var title = @sheet?.title else ""  // This and the rows outlast an emptied round.
  var rows = fresh_rows(@sheet?.rows else [])
  var is_pasting = false
  var current: (Text, Slot)? = none  // The cell that the symbol keys add to.
  live unsaved_count = @rows.count((_, row) => row.is_unsaved())
  live marked_count = @rows.count((_, row) => row.problem is not none)

  task guard_leaving {
    // Until a Save is answered, a row that's put back as it was doesn't count as unsaved.
    run while @unsaved_count > 0 or not Server.worksheet.save.pending.is_empty()

    await router.ask_before_leaving("Leave without saving your worksheet?")
  }

  // The form doesn't await this, since a form that's waiting takes no typing.
  action save() {
    skip if running

    pressed = copy @rows
    var changed = Map<Text, TypedRow>()
    for row_id, row in pressed {
      if row.is_unsaved() {
        changed[row_id] = TypedRow { was: row.was, cells: row.cells }
      }
    }

    await Server.worksheet.save(id, changed) catch refusal {
      problems = problems_by_id(refusal)
      first_id = refusal.field else fail refusal
      is_typing = @rows != pressed
      if not is_typing { Window.focus("cell-initial-{first_id}") }
      for row_id in @rows.keys() { @rows[row_id].problem = problems.get(row_id) }
      for saved in await saved_rows() { @rows[saved.id].catch_up(saved.own) }
      return
    }

    for row_id in @rows.keys() { @rows[row_id].note_saved(changed.get(row_id)?.cells) }
    toasts.show("Saved {changed.size.with_noun("reading", "readings")}.", kind: :success)
    saved = await saved_rows()
    @rows = read_back(@rows, pressed, saved)
  }

  // If the screen's own refresh has failed, `@sheet` would bring the old readings back.
  fn saved_rows() -> List<SavedRow> { (await Server.worksheet.sheet(id))?.rows else [] }

  if @rows.is_empty() {
    <meta name="http-status" content="404"/>
    <h1>"There's no such round."</h1>
    return
  }
  <title>"Worksheet for {@title}"</title>
  <header class="masthead">
    <hgroup>
      <p class="eyebrow prose"><a href="/rounds/{id}" lang="zh-Hant-TW">{@title}</a></p>
      <h1>"Your worksheet"</h1>
      <p>
        if @sheet?.is_sealed == true { "Your readings are sealed until the round is closed. " }
        "Parts are compared as exact text. Write ∅ for one that's absent. An empty row is skipped, and withdraws nothing."
      </p>
    </hgroup>
    <button disabled={save.running} on.click={@is_pasting = true}>
      <Icon name={icons.clipboard_paste}/>"Paste readings"
    </button>
  </header>
  <form key={id} on.submit={save()}>
    <WorksheetTable rows={edit @rows} on.enter_part={@current = value}/>
    <footer class="saving">
      if @current is some((row_id, slot)) and @rows.has(row_id) {
        <SymbolKeys
          slot={slot}
          on.press={
            @rows[row_id].cells.part(slot).add(value)
            Window.focus("cell-{slot.name}-{row_id}")
          }
        />
      }
      <button class="primary" aria-disabled={save.running}>"Save"</button>
      <span class="muted">{@unsaved_count.with_noun("unsaved row", "unsaved rows")}</span>
      if @marked_count > 0 {
        <span class="danger" role="alert">
          "Nothing was saved. Check {@marked_count.with_noun("marked row", "marked rows")}."
        </span>
      }
    </footer>
  </form>
  if @is_pasting {
    <PasteDialog
      id={id}
      on.fill={for filling in value { @rows[filling.id].fill(filling) }}
      on.close={@is_pasting = false}
    />
  }
}

view PasteDialog(id: Str, on.fill: List<Filling>, on.close) {
  <FormDialog form_id="paste" aria-label="Readings to paste" on.close={on.close()}>
    <form
      id="paste"
      on.submit={
        fillings = await Server.worksheet.read_paste(id, form)
        on.fill(fillings)
        on.close()
      }
    >
      <h2>"Paste from a spreadsheet"</h2>
      <PasteField
        label="Your lines"
        columns="character, meaning, initial, final, tone and, if you like, evidence"
      />
      <footer>
        <button type="button" on.click={on.close()}>"Cancel"</button>
        <button class="primary">"Fill the rows"</button>
      </footer>
    </form>
  </FormDialog>
}
