// One round, with each scholar's progress. Once it's closed, this is the meeting's agenda.
import icons { Icon }
import locale
import extra/data_table { Query, column }
import widgets/dialog
import ../../src/agenda { Item }
import ../../src/round_views { RoundView, Turnout }
import ../../src/rounds
import ./agenda_table { AgendaTable }
import ./headword { Headword }
import ./layout { Shell }
import ./publish_together { PublishTogetherDialog, offers }
import ./take_out { Leaver, TakeOutButton, TakeOutDialog, take_out_columns }

view RoundScreen(id: Text) at "/rounds/{id}" in Shell {
  live round = await Server.round_views.one(id)
  live items = await Server.agenda.items(id)
  var leaver: Leaver? = none

  <title>{@round.title}</title>
  <header class="masthead">
    <hgroup>
      <p class="eyebrow">
        "{@round.period.label} · {@round.characters.size.with_noun("character", "characters")}"
      </p>
      <h1 class="prose" lang="zh-Hant-TW">{@round.title}</h1>
    </hgroup>
    <div class="row screen-only">
      if @round.may_vote {
        <a class="button primary" href="/rounds/{id}/worksheet">
          <Icon name={icons.pencil}/>"Your worksheet"
        </a>
      }
      if @round.may_keep and not @round.is_closed { <CloseButton id={id}/> }
      if @round.may_publish and @round.is_closed {
        <PublishButton id={id} offered={offers(@items)}/>
      }
    </div>
  </header>
  if not @round.is_closed {
    <p class="alert">
      "This round's readings are sealed. Until it's closed, each scholar sees only their own, and nothing is counted or published."
    </p>
  }
  <ProgressList round={@round}/>
  if @items.is_empty() {
    <TurnoutTable
      characters={@round.characters}
      may_take_out={@round.may_keep}
      on.take_out={@leaver = value}
    />
  } else {
    <section>
      <h2>"Agenda"</h2>
      <AgendaTable items={@items} may_take_out={@round.may_keep} on.take_out={@leaver = value}/>
    </section>
  }
  if @leaver is some(leaver) {
    <TakeOutDialog id={id} title={@round.title} leaver={leaver} on.close={@leaver = none}/>
  }
}

view CloseButton(id: Str) {
  action close() {
    skip if running

    // The screen may be behind, and this can't be undone.
    round = await Server.round_views.one(id)
    late = round.progress.filter(it => it.entered < round.characters.size).map(it => it.scholar)
    who_is_late = match late.size {
      0 => "Every scholar has finished."
      1 => "{late[0]} hasn't finished."
      else => "{locale.list(late)} haven't finished."
    }

    if await dialog.confirm(
      "Close this round for good?",
      detail: "{who_is_late} Scholars and editors will see all of its readings.",
      accept: "Close it",
      is_destructive: true,
    ) {
      await Server.rounds.close(id)
    }
  }

  <button class="primary" on.click={close()}>
    <Icon name={icons.lock_open}/>"Close the round"
  </button>
}

view PublishButton(id: Str, offered: List<Item>) {
  var is_open = false

  <button class="primary" disabled={offered.is_empty()} on.click={@is_open = true}>
    <Icon name={icons.stamp}/>"Publish together"
  </button>
  if @is_open {
    <PublishTogetherDialog id={id} offered={offered} on.close={@is_open = false}/>
  }
}

view ProgressList(round: RoundView) {
  <section>
    <h2>"Progress"</h2>
    if round.progress.is_empty() { <p class="muted">"The group has no scholars yet."</p> }
    <ul class="progress">
      for progress in round.progress {
        <li>
          <b>{progress.scholar}</b>" "
          <span class="number">"{progress.entered} of {round.characters.size}"</span>
          <progress
            aria-hidden="true"
            value={progress.entered}
            max={round.characters.size}
          ></progress>
        </li>
      }
    </ul>
  </section>
}

view TurnoutTable(characters: List<Turnout>, may_take_out: Bool, on.take_out: Leaver) {
  live columns = [
    column("word.meaning", "Character", sortable: false, cell_class: "wrap"),
    column("entered_by", "Entered by", cell_class: "wrap", has_data: false),
  ] + take_out_columns(may_take_out)
  live table =
    data_table.table(characters, it => it.id, @columns, Query { page_size: characters.size })

  <data_table.Table table={@table} label="The round's characters">
    view cell(turnout, field) {
      if field == "word.meaning" {
        <Headword id={turnout.id} word={turnout.word}/>
      } else if field == "actions" {
        <TakeOutButton id={turnout.id} word={turnout.word} on.press={on.take_out(value)}/>
      } else if turnout.scholars.is_empty() {
        <span class="turnout muted">"Nobody yet"</span>
      } else {
        <span class="turnout">{locale.list(turnout.scholars)}</span>
      }
    }
  </data_table.Table>
}
