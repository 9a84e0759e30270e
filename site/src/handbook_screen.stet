// Everything that the group has published, laid out to read or to print.
import browser
import icons { Icon }
import extra/data_table/pagination { Pagination }
import ../../src/handbook
import ./edition_card { EditionCard }
import ./glyph { Glyph }
import ./layout { Shell }

view HandbookScreen(edit page: Int = 1) at "/handbook" in Shell {
  live leaf = await Server.handbook.leaf(@page)

  action download() {
    skip if running

    sheet = await Server.handbook.sheet()
    Files.download(File([sheet], "readings.csv"))
  }

  <title>"Handbook"</title>
  <header>
    <hgroup>
      <h1>"Handbook"</h1>
      <p>
        "{@leaf.total.with_noun("character", "characters")} published, with every minority reading."
      </p>
    </hgroup>
    if @leaf.total > 0 {
      <div class="row screen-only">
        <button on.click={Window.print()}><Icon name={icons.printer}/>"Print this page"</button>
        <button on.click={download()}><Icon name={icons.download}/>"Download all"</button>
      </div>
    }
  </header>
  if @leaf.total == 0 {
    <p class="empty">"Each character appears here once the editor publishes it."</p>
  }
  for entry in @leaf.entries {
    <div class="stack entry">
      <a class="headword" href="/characters/{entry.id}">
        <Glyph text={entry.word.glyph}/>
        <h2>{entry.word.meaning}</h2>
        <span class="eyebrow">{entry.word.period.label}</span>
      </a>
      <EditionCard edition={entry.edition} since={entry.since}/>
    </div>
  }
  if @leaf.page_count > 1 {
    <Pagination page={@leaf.number} page_count={@leaf.page_count} on.change={@page = value}/>
  }
}
