// The list of rounds, where an editor opens another.
import fields
import icons { Icon }
import router
import extra/data_table { DataTable, column }
import ../../share/word { Period }
import ../../src/round_views { ListedRound }
import ../../src/rounds
import ./character_forms { PeriodField }
import ./form_dialog { FormDialog }
import ./layout { Field, Shell }
import ./paste_field { PasteField }

// A round as the table has it. `is_closed` is sorted by, and `standing` is shown and searched.
data Row { key id: Text, title: Text, period: Period, size: Int, is_closed: Bool, standing: Text }

Row is fields.Fields

fn row_of(round: ListedRound) -> Row {
  ListedRound { id, title, period, size, is_closed } = round
  standing = if is_closed { "Closed" } else { "Open and sealed" }
  Row { id, title, period, size, is_closed, standing }
}

view RoundsScreen() at "/rounds" in Shell {
  live listed = await Server.round_views.list()
  live columns = [
    column("title", "Round", cell_class: "wrap"),
    column("period", "Period"),
    column("size", "Characters"),
    column("is_closed", "Standing", searchable: false, also_shows: ["standing"]),
  ]
  live table = data_table.table(@listed.rounds.map(row_of), round => round.id, @columns)
  var is_opening = false

  <title>"Rounds"</title>
  <header>
    <hgroup>
      <h1>"Rounds"</h1>
      <p>"A meeting's characters, whose readings stay sealed until it's closed."</p>
    </hgroup>
    if @listed.may_keep {
      <button class="primary" on.click={@is_opening = true}>
        <Icon name={icons.plus}/>"Open a round"
      </button>
    }
  </header>
  <DataTable table={@table} label="Rounds" empty="There are no rounds yet. An editor opens them.">
    view cell(round, field) {
      match field {
        "title" => <a class="row-link" href="/rounds/{round.id}" lang="zh-Hant-TW">{round.title}</a>
        "period" => "{round.period.label}"
        "size" => "{round.size}"
        else => <span class="status" class.success={round.is_closed}>{round.standing}</span>
      }
    }
  </DataTable>
  if @is_opening { <NewRoundDialog on.close={@is_opening = false}/> }
}

view NewRoundDialog(on.close) {
  <FormDialog form_id="new-round" aria-label="New round" on.close={on.close()}>
    <form
      id="new-round"
      on.submit={
        id = await Server.rounds.open(form)
        router.push("/rounds/{id}")
      }
    >
      <h2>"New round"</h2>
      <Field label="Title" name="title" required autofocus autocomplete="off"/>
      <PeriodField/>
      <PasteField label="Its characters, up to 200" columns="character and meaning"/>
      <footer>
        <button type="button" on.click={on.close()}>"Cancel"</button>
        <button class="primary">"Open"</button>
      </footer>
    </form>
  </FormDialog>
}
