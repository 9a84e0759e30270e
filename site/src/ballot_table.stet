// Each scholar's reading, in a row. Reading down a column shows where each winning part came from.
import extra/data_table
import ../../share/count
import ../../share/plurality { winner }
import ../../share/reading { Ballot, Slot }
import ./syllable { Piece }

pub view BallotTable(ballots: List<Ballot>) {
  live table = data_table.table(
    ballots,
    ballot => ballot.scholar_id,
    columns(),
    default_sort: "scholar",
    is_paged: false,
  )

  <data_table.Table table={@table} label="Each scholar's reading">
    view cell(ballot, field) {
      if Slot.all.first_where(it => field == "reading.{it.name}") is some(slot) {
        part = ballot.reading.part(slot)
        <Piece slot={slot} text={part} is_plain={winner(count.parts(ballots, slot)) != part}/>
      } else {
        <p class="prose">{@table.cell_text(ballot, field)}</p>
      }
    }
  </data_table.Table>
}

fn columns() -> List<data_table.Column> {
  var all: List<data_table.Column> = [
    data_table.column("scholar", "Scholar", width: 180, cell_class: "wrap"),
  ]
  for slot in Slot.all {
    all.push(data_table.column("reading.{slot.name}", slot.label, width: 110, cell_class: "wrap"))
  }

  all.push(data_table.column("evidence", "Evidence", sortable: false, cell_class: "wrap"))
  all
}
