// The editor's decision, with a preview of the minority note that it will bring.
import calls
import calls { Seen }
import locale
import widgets/toasts
import ../../share/count
import ../../share/edition
import ../../share/edition { Choice }
import ../../share/reading { Ballot }
import ../../src/publishing { Docket }
import ./choice_box { ChoiceBox }
import ./edition_card { MinorityNote }
import ./form_dialog { FormDialog }
import ./syllable { Outcome }
import ./two_counts { headline }

// `awaited` names the scholars who haven't entered a reading.
pub view PublishDialog(id: Str, docket: Docket, seen: Seen<Docket>, awaited: List<Text>, on.close) {
  live ballots = docket.ballots
  live offered = Choice.all.filter(choice => edition.refusal(@ballots, choice) is none)
  var picked: Choice? = none

  // If there's a choice to make, the page doesn't suggest an answer.
  live chosen = @offered.first_where(choice => @offered.size == 1 or @picked == choice)

  <FormDialog form_id="new-edition" aria-label="New edition" class="publish" on.close={on.close()}>
    <form
      id="new-edition"
      on.submit={
        choice = @chosen else fail calls.invalid("Choose what to publish.")
        await Server.publishing.publish(id, seen, choice, form)
        toasts.show("The edition is published.", kind: :success)
        on.close()
      }
    >
      <hgroup>
        <h2>"Edition {docket.edition_count + 1}"</h2><p>"{headline(count.verdict(@ballots))}."</p>
      </hgroup>
      if not awaited.is_empty() {
        <p class="alert warning">"There's no reading yet from {locale.list(awaited)}."</p>
      }
      <div class="choices" role="radiogroup" aria-label="What to publish">
        for choice in @offered key choice {
          <Option
            ballots={@ballots}
            choice={choice}
            is_chosen={@chosen == choice}
            on.choose={@picked = choice}
          />
        }
      </div>
      <div>
        <label>
          if edition.needs_reason(@ballots) { "Your reason" } else { "A comment, if you like" }
          <textarea name="reason" rows="3"></textarea>
        </label>
      </div>
      if @chosen is some(choice) {
        <MinorityNote ballots={@ballots} published={edition.chosen_reading(@ballots, choice)}/>
      }
      <p class="muted">
        "Every other reading is published beside your choice. An edition can't be changed afterward."
      </p>
      <footer>
        <button type="button" on.click={on.close()}>"Cancel"</button>
        <button class="primary">"Publish"</button>
      </footer>
    </form>
  </FormDialog>
}

table title(choice: Choice) -> Str {
  :whole      => "The whole reading"
  :assembled  => "The assembled reading"
  :unresolved => "No reading"
}

view Option(ballots: List<Ballot>, choice: Choice, is_chosen: Bool, on.choose) {
  <label class="choice">
    <ChoiceBox
      type="radio"
      name="offered"
      value={choice.name}
      checked={is_chosen}
      on.change={on.choose()}
    />
    <span class="stack">
      <b>{title(choice)}</b>
      if edition.chosen_reading(ballots, choice) is some(reading) {
        <Outcome supported={count.supported(ballots, reading)}/>
      } else {
        <span class="muted">"Publish the character as unresolved."</span>
      }
    </span>
  </label>
}
