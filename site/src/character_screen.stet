// One character, with all that the viewer may see and do about it.
import calls
import icons { Icon }
import locale
import router
import widgets/dialog
import ../../share/changes
import ../../share/edition { Edition }
import ../../src/characters { Dossier, InRound }
import ../../src/publishing { Docket }
import ../../src/readings
import ./ballot_table { BallotTable }
import ./character_forms { SourcesDialog }
import ./counts_today { CountsToday }
import ./edition_card { EditionCard }
import ./glyph { Glyph }
import ./layout { Shell }
import ./own_reading { OwnReading }
import ./publish_dialog { PublishDialog }

view CharacterScreen(id: Text) at "/characters/{id}" in Shell {
  live dossier = await Server.characters.one(id)
  live awaited = await Server.readings.awaited(id)

  <title>"{@dossier.word.glyph} {@dossier.word.meaning}"</title>
  <header class="masthead">
    <Glyph text={@dossier.word.glyph} is_large={true}/>
    <hgroup>
      <p class="eyebrow">
        {@dossier.word.period.label}
        if @dossier.round is some(round) { " · "<a href="/rounds/{round.id}">{round.title}</a> }
      </p>
      <h1>{@dossier.word.meaning}</h1>
      <p class="prose">{@dossier.sources}</p>
    </hgroup>
    <div class="row screen-only">
      if @dossier.may_keep { <KeeperButtons dossier={@dossier}/> }
      if @dossier.may_publish { <PublishButton dossier={@dossier} awaited={@awaited}/> }
    </div>
  </header>
  if @dossier.editions.first() is some(latest) and @dossier.ballots is some(ballots) {
    <EditionCard edition={latest} since={changes.between(latest.ballots, ballots)}/>
  }
  if @dossier.may_vote { <OwnReading dossier={@dossier}/> }
  if @dossier.ballots is some(ballots) {
    <CountsToday ballots={ballots} lookalikes={@dossier.lookalikes} awaited={@awaited}/>
  } else if @dossier.round is some(round) {
    <Sealed round={round} awaited={@awaited}/>
  } else {
    <div class="empty">
      <h2>"Still under study"</h2>
      <p>"You'll see every scholar's reading here once the editor has published."</p>
    </div>
  }
  if @dossier.editions.size > 1 { <EarlierEditions editions={@dossier.editions[1..]}/> }
}

view Sealed(round: InRound, awaited: List<Text>) {
  <div class="empty sealed">
    <Icon name={icons.lock}/>
    <h2>"The readings are sealed"</h2>
    <p>
      "Until the round "<b>{round.title}</b>
      " is closed, each scholar sees only their own, and nothing is counted or published."
    </p>
    if not awaited.is_empty() { <p>"Still to hear from {locale.list(awaited)}."</p> }
  </div>
}

view EarlierEditions(editions: [Edition]) {
  <section>
    <h2>"Earlier editions"</h2>
    for edition in editions {
      <details>
        <summary>"Edition {edition.number}"</summary>
        <div class="stack">
          <EditionCard edition={edition}/><BallotTable ballots={edition.ballots}/>
        </div>
      </details>
    }
  </section>
}

view PublishButton(dossier: Dossier, awaited: List<Text>) {
  live docket = Docket { ballots: dossier.ballots else [], edition_count: dossier.editions.size }

  // The dialog would miss a change that came while the editor was reading the screen.
  live decision = calls.deciding_on(@docket)
  var is_open = false

  <button class="primary" disabled={@docket.ballots.is_empty()} on.click={@is_open = true}>
    <Icon name={icons.stamp}/>"Publish an edition"
  </button>
  if @is_open {
    <PublishDialog
      id={dossier.id}
      docket={@docket}
      seen={@decision.seen}
      awaited={awaited}
      on.close={@is_open = false}
    />
  }
}

view KeeperButtons(dossier: Dossier) {
  var is_editing = false

  action remove() {
    skip if running

    if await dialog.confirm(
      "Remove {dossier.word.glyph} from the list?",
      accept: "Remove it",
      is_destructive: true,
    ) {
      await Server.characters.remove(dossier.id)
      router.push("/")
    }
  }

  if dossier.may_remove {
    <button class="ghost" on.click={remove()}><Icon name={icons.trash}/>"Remove"</button>
  }
  <button class="ghost" on.click={@is_editing = true}>
    <Icon name={icons.pencil}/>"Edit sources"
  </button>
  if @is_editing {
    <SourcesDialog dossier={dossier} on.close={@is_editing = false}/>
  }
}
