// The first screen, which lists every character.
import icons { Icon }
import extra/data_table { DataTable, FilterOption, Query }
import ../../share/word { Period }
import ../../src/characters { Listed }
import ./character_forms { NewCharacterDialog }
import ./glyph { Glyph }
import ./layout { Shell }

view CharactersScreen(
  edit search: Text = "",
  edit filter: Text = "",
  edit sort: Text = "",
  edit page: Int = 1,
  edit page_size: Int = 25,
) at "/" in Shell {
  live overview = await Server.characters.list()
  live query = Query {
    search: @search,
    filter: @filter,
    sort: @sort,
    page: @page,
    page_size: @page_size,
  }

  live table = data_table.table(
    @overview.characters,
    listed => listed.id,
    columns(),
    @query,
    on.query: (@search, @filter, @sort, @page, @page_size) = value.parts(),
  )
  var is_adding = false

  <title>"Characters"</title>
  <header>
    <hgroup>
      <h1>"Characters"</h1><p>"Each is counted twice: as whole readings, and part by part."</p>
    </hgroup>
    if @overview.may_keep {
      <button class="primary" on.click={@is_adding = true}>
        <Icon name={icons.plus}/>"Add a character"
      </button>
    }
  </header>
  <DataTable
    table={@table}
    label="Characters"
    empty="There are no characters yet. An editor adds them."
  >
    view cell(listed, field) { <Cell listed={listed} field={field}/> }
  </DataTable>
  if @is_adding { <NewCharacterDialog on.close={@is_adding = false}/> }
}

fn columns() -> List<data_table.Column> {
  periods = Period.all.map(period => FilterOption { value: period.name, label: period.label })
  [
    data_table.column("word.meaning", "Character", also_shows: ["word.glyph"]),
    data_table.column("word.period", "Period", options: periods),
  ]
}

view Cell(listed: Listed, field: Str) {
  match field {
    "word.meaning" => {
      <a class="row-link headword" href="/characters/{listed.id}">
        <Glyph text={listed.word.glyph}/>
        <span>{listed.word.meaning}</span>
      </a>
    }
    else => "{listed.word.period.label}"
  }
}
