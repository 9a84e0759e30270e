// Where a scholar enters their readings for a whole round.
import icons { Icon }
import router
import widgets/toasts
import ../../share/reading { Slot }
import ../../src/worksheet { Filling, TypedRow }
import ./form_dialog { FormDialog }
import ./layout { Shell }
import ./part_fields { SymbolKeys }
import ./paste_field { PasteField }
import ./refusals { problems_by_id }
import ./worksheet_rows { fresh_rows }
import ./worksheet_table { WorksheetTable }

view WorksheetScreen(id: Text) at "/rounds/{id}/worksheet" in Shell {
  live sheet = await Server.worksheet.sheet(id)
  var title = @sheet?.title else ""  // This and the rows outlast an emptied round.
  var rows = fresh_rows(@sheet?.rows else [])
  var is_pasting = false
  var current: (Text, Slot)? = none  // The cell that the symbol keys add to.
  live unsaved_count = @rows.count((_, row) => row.is_unsaved())
  live marked_count = @rows.count((_, row) => row.problem is not none)

  task guard_leaving {
    run while @unsaved_count > 0

    await router.ask_before_leaving("Leave without saving your worksheet?")
  }

  fn save() {
    var changed = Map<Text, TypedRow>()
    for row_id, row in @rows {
      if row.is_unsaved() {
        changed[row_id] = TypedRow { was: row.was, cells: row.cells }
      }
    }

    await Server.worksheet.save(id, changed) catch refusal {
      problems = problems_by_id(refusal)
      first_id = refusal.field else fail refusal
      for row_id in @rows.keys() {
        @rows[row_id].mark(problems.get(row_id), @sheet?.rows.first_where(it => it.id == row_id))
      }

      Window.focus("cell-initial-{first_id}")
      return
    }

    toasts.show("Saved {changed.size.with_noun("reading", "readings")}.", kind: :success)

    // If the screen's own refresh has failed, `@sheet` would bring the old readings back.
    saved = await Server.worksheet.sheet(id)
    (@rows, @current) = (fresh_rows(saved?.rows else []), none)
  }

  if @rows.is_empty() {
    <meta name="http-status" content="404"/>
    <h1>"There's no such round."</h1>
    return
  }
  <title>"Worksheet for {@title}"</title>
  <header class="masthead">
    <hgroup>
      <p class="eyebrow prose"><a href="/rounds/{id}" lang="zh-Hant-TW">{@title}</a></p>
      <h1>"Your worksheet"</h1>
      <p>
        if @sheet?.is_sealed == true { "Your readings are sealed until the round is closed. " }
        "Parts are compared as exact text. Write ∅ for one that's absent. An empty row is skipped, and withdraws nothing."
      </p>
    </hgroup>
    <button disabled={not Server.worksheet.save.pending.is_empty()} on.click={@is_pasting = true}>
      <Icon name={icons.clipboard_paste}/>"Paste readings"
    </button>
  </header>
  <form key={id} on.submit={await save()}>
    <WorksheetTable rows={edit @rows} on.enter_part={@current = value}/>
    <footer class="saving">
      if @current is some((row_id, slot)) {
        <SymbolKeys
          slot={slot}
          on.press={
            @rows[row_id].cells.part(slot).add(value)
            Window.focus("cell-{slot.name}-{row_id}")
          }
        />
      }
      <button class="primary">"Save"</button>
      <span class="muted">{@unsaved_count.with_noun("unsaved row", "unsaved rows")}</span>
      if @marked_count > 0 {
        <span class="danger" role="alert">
          "Nothing was saved. Check {@marked_count.with_noun("marked row", "marked rows")}."
        </span>
      }
    </footer>
  </form>
  if @is_pasting {
    <PasteDialog
      id={id}
      on.fill={for filling in value { @rows[filling.id].fill(filling) }}
      on.close={@is_pasting = false}
    />
  }
}

view PasteDialog(id: Str, on.fill: List<Filling>, on.close) {
  <FormDialog form_id="paste" aria-label="Readings to paste" on.close={on.close()}>
    <form
      id="paste"
      on.submit={
        fillings = await Server.worksheet.read_paste(id, form)
        on.fill(fillings)
        on.close()
      }
    >
      <h2>"Paste from a spreadsheet"</h2>
      <PasteField
        label="Your lines"
        columns="character, meaning, initial, final, tone and, if you like, evidence"
      />
      <footer>
        <button type="button" on.click={on.close()}>"Cancel"</button>
        <button class="primary">"Fill the rows"</button>
      </footer>
    </form>
  </FormDialog>
}
