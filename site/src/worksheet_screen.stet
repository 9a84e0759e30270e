// Where a scholar enters their readings for a whole round.
import icons { Icon }
import router
import widgets/toasts
import ../../share/reading { Slot }
import ../../src/worksheet { Filling, TypedRow }
import ./form_dialog { FormDialog }
import ./layout { Shell }
import ./part_fields { SymbolKeys }
import ./paste_field { PasteField }
import ./refusals { problems_by_id }
import ./worksheet_rows { fresh_rows }
import ./worksheet_save { Answer, Save, readings_in, rows_to_send }
import ./worksheet_table { WorksheetTable }

view WorksheetScreen(id: Text) at "/rounds/{id}/worksheet" in Shell {
  live sheet = await Server.worksheet.sheet(id)
  var title = @sheet?.title else ""  // This and the rows outlast an emptied round.
  var rows = fresh_rows(@sheet?.rows else [])
  var is_answered = false  // Whether the last Save has had its answer.
  var is_pasting = false
  var current: (Text, Slot)? = none  // The cell that the symbol keys add to.
  live unsaved_count = @rows.count((_, row) => row.is_unsaved())
  live marked_count = @rows.count((_, row) => row.problem is not none)

  task guard_leaving {
    // Until a Save is answered, a row that's put back as it was doesn't count as unsaved.
    run while @unsaved_count > 0 or (save.running and not @is_answered)

    await router.ask_before_leaving("Leave without saving your worksheet?")
  }

  // The form doesn't await this, since a form that's waiting takes no typing.
  action save() {
    skip if running

    @is_answered = false
    pressed = copy @rows
    answer = await send(id, rows_to_send(pressed))
    @is_answered = true
    announce(answer, is_typing: @rows != pressed)
    @rows = Save { pressed, answer }.rows_after(@rows)

    // If the screen's own refresh has failed, `@sheet` would bring the old readings back.
    read_back = fresh_rows((await Server.worksheet.sheet(id))?.rows else [])
    @rows = Save { pressed, answer, read_back }.rows_after(@rows)
  }

  if @rows.is_empty() {
    <meta name="http-status" content="404"/>
    <h1>"There's no such round."</h1>
    return
  }
  <title>"Worksheet for {@title}"</title>
  <header class="masthead">
    <hgroup>
      <p class="eyebrow prose"><a href="/rounds/{id}" lang="zh-Hant-TW">{@title}</a></p>
      <h1>"Your worksheet"</h1>
      <p>
        if @sheet?.is_sealed == true { "Your readings are sealed until the round is closed. " }
        "Parts are compared as exact text. Write ∅ for one that's absent. An empty row is skipped, and withdraws nothing."
      </p>
    </hgroup>
    <button disabled={save.running} on.click={@is_pasting = true}>
      <Icon name={icons.clipboard_paste}/>"Paste readings"
    </button>
  </header>
  <form key={id} on.submit={save()}>
    <WorksheetTable rows={edit @rows} on.enter_part={@current = value}/>
    <footer class="saving">
      if @current is some((row_id, slot)) and @rows.has(row_id) {
        <SymbolKeys
          slot={slot}
          on.press={
            @rows[row_id].cells.part(slot).add(value)
            Window.focus("cell-{slot.name}-{row_id}")
          }
        />
      }
      <button class="primary" aria-disabled={save.running}>"Save"</button>
      <span class="muted">{@unsaved_count.with_noun("unsaved row", "unsaved rows")}</span>
      if @marked_count > 0 {
        <span class="danger" role="alert">
          "Nothing was saved. Check {@marked_count.with_noun("marked row", "marked rows")}."
        </span>
      }
    </footer>
  </form>
  if @is_pasting {
    <PasteDialog
      id={id}
      on.fill={for filling in value { @rows[filling.id].fill(filling) }}
      on.close={@is_pasting = false}
    />
  }
}

// A failure that names no row, such as a lost connection, isn't an answer, and is passed on.
fn send(round_id: Str, rows: Map<Text, TypedRow>) -> Answer {
  await Server.worksheet.save(round_id, rows) catch refusal {
    if refusal.field is none { fail refusal }
    return :refused(problems_by_id(refusal))
  }

  :accepted(readings_in(rows))
}

// Says how many readings were saved, or else goes to the first marked row.
fn announce(answer: Answer, is_typing: Bool) {
  match answer {
    :accepted(readings) =>
      toasts.show("Saved {readings.size.with_noun("reading", "readings")}.", kind: :success)
    :refused(problems) => if not is_typing { Window.focus("cell-initial-{problems.keys()[0]}") }
  }
}

view PasteDialog(id: Str, on.fill: List<Filling>, on.close) {
  <FormDialog form_id="paste" aria-label="Readings to paste" on.close={on.close()}>
    <form
      id="paste"
      on.submit={
        fillings = await Server.worksheet.read_paste(id, form)
        on.fill(fillings)
        on.close()
      }
    >
      <h2>"Paste from a spreadsheet"</h2>
      <PasteField
        label="Your lines"
        columns="character, meaning, initial, final, tone and, if you like, evidence"
      />
      <footer>
        <button type="button" on.click={on.close()}>"Cancel"</button>
        <button class="primary">"Fill the rows"</button>
      </footer>
    </form>
  </FormDialog>
}
