// The first screen, which lists every character.
import icons { Icon }
import extra/data_table { DataTable, Query }
import widgets/tabs
import ../../src/overview { Listed }
import ./character_cells { Cell, columns, row_of }
import ./character_forms { NewCharacterDialog }
import ./character_search { sought_forms }
import ./layout { Shell }

// The tabs above the list.
table Shelf  | label: Str        | if_empty: Str {
  everything | "All"             | "There are no characters yet. An editor adds them."
  waiting    | "Waiting for you" | "Nothing is waiting for you."
  split      | "Counts differ"   | "The two counts don't differ on any character."
  unproposed | "Nobody proposed" | "No count has given a reading that nobody entered."
  tied       | "Tied"            | "No count is tied."
}

fn Shelf.holds(self, listed: Listed) -> Bool {
  match self {
    :everything => true
    :waiting => listed.needs_viewer
    :split => listed.verdict == :split
    :unproposed => listed.is_unproposed
    :tied => listed.verdict == :tied
  }
}

view CharactersScreen(
  edit show: Shelf = :everything,
  edit search: Text = "",
  edit filter: Text = "",
  edit sort: Text = "",
  edit page: Int = 1,
  edit page_size: Int = 25,
) at "/" in Shell {
  live group = await Server.overview.list()
  live query = Query {
    search: @search,
    filter: @filter,
    sort: @sort,
    page: @page,
    page_size: @page_size,
  }

  live sought = sought_forms(@search)
  live shelved = @group.characters.filter(listed => @show.holds(listed))
  live rows = @shelved.map(listed => row_of(listed, @sought))
  live table = data_table.table(
    @rows,
    row => row.id,
    columns(),
    @query,
    on.query: (@search, @filter, @sort, @page, @page_size) = value.parts(),
  )
  var is_adding = false

  <title>"Characters"</title>
  <header>
    <hgroup>
      <h1>"Characters"</h1><p>"Each is counted twice: as whole readings, and part by part."</p>
    </hgroup>
    if @group.may_keep {
      <button class="primary" on.click={@is_adding = true}>
        <Icon name={icons.plus}/>"Add a character"
      </button>
    }
  </header>
  <tabs.Tabs
    id="shelves"
    aria-label="Which characters"
    items={Shelf.all.filter(shelf => shelf is not :waiting or @group.has_duties)}
    selected={@show}
    on.select={(@show, @page) = (value, 1)}
  >
    view label(shelf) {
      "{shelf.label} "
      <span class="badge">"{@group.characters.count(listed => shelf.holds(listed))}"</span>
    }
  </tabs.Tabs>
  <tabs.Panel id="shelves">
    <DataTable table={@table} label="Characters" empty={@show.if_empty}>
      view cell(row, field) { <Cell row={row} field={field}/> }
    </DataTable>
  </tabs.Panel>
  if @is_adding { <NewCharacterDialog on.close={@is_adding = false}/> }
}
