// A worksheet's fields. On a phone, each row is a card.
import fields
import extra/data_table { Column, Query, column }
import ../../share/reading { Slot }
import ./glyph { Glyph }
import ./syllable { Syllable }
import ./worksheet_rows { Row, Rows }

// The table is given only these, so it has no work to do at each keystroke.
data RowKey { id: Text }

RowKey is fields.Fields

fn columns() -> List<Column> {
  [column("word", "Character", width: 240, cell_class: "wrap", has_data: false)]
    + Slot.all.map(
      slot => column(slot.name, "{slot.label} {slot.term}", width: 130, has_data: false)
    )
    + [column("evidence", "Evidence", cell_class: "wrap", has_data: false)]
}

pub view WorksheetTable(edit rows: Rows, on.enter_part: (Text, Slot)?) {
  live keys = @rows.keys().map(id => RowKey { id })
  live table = data_table.table(@keys, it => it.id, columns(), Query { page_size: @keys.size })

  <data_table.Table table={@table} label="Your readings" class="worksheet">
    view cell(it, field) {
      row = @rows.get(it.id) else return
      if Slot.from_name(field) is some(slot) {
        <input
          id="cell-{slot.name}-{it.id}"
          aria-label="{slot.label} of {row.word.glyph} {row.word.meaning}"
          value={row.cells.part(slot)}
          lang="zh-Hant-TW"
          autocomplete="off"
          autocapitalize="off"
          autocorrect="off"
          spellcheck="false"
          on.input={@rows[it.id].cells.part(slot) = value}
          on.focus={on.enter_part((it.id, slot))}
        />
      } else if field == "evidence" {
        // Evidence from a character's own screen may have line breaks, which an input would drop.
        <textarea
          aria-label="Evidence for {row.word.glyph} {row.word.meaning}"
          value={row.cells.evidence}
          rows="1"
          on.input={@rows[it.id].cells.evidence = value}
          on.focus={on.enter_part(none)}
        ></textarea>
      } else {
        <Heading row={row}/>
      }
    }
  </data_table.Table>
}

view Heading(row: Row) {
  <span class="headword"><Glyph text={row.word.glyph}/>{row.word.meaning}</span>
  if row.problem is some(problem) { <p class="problem danger">{problem}</p> }
  if row.was_overtaken {
    <p class="elsewhere prose">
      if row.was is some(saved) {
        "Saving again replaces "<Syllable reading={saved.reading}/>" {saved.evidence}"
      } else {
        "You withdrew it. Saving again enters it."
      }
    </p>
  }
}
