// Publishes a round's agreed characters at once.
import calls { CallError }
import locale
import widgets/toasts
import ../../share/count
import ../../src/agenda { Item }
import ./choice_box { ChoiceBox }
import ./counts_today { LookalikeWarning }
import ./edition_card { MinorityNote, Supporters }
import ./form_dialog { FormDialog }
import ./glyph { Glyph }
import ./refusals { problems_by_id }
import ./syllable { Outcome }
import ./ticks { Ticks }

pub fn offers(items: [Item]) -> List<Item> {
  items.filter(item => not item.is_published and count.verdict(item.ballots) is :agreed)
}

pub view PublishTogetherDialog(id: Str, offered: List<Item>, on.close) {
  var ticks = Ticks(offered)

  // Straight after a refusal, this has the new list, while `offered` is as it was last drawn.
  live latest = Server.agenda.items(id)

  fn publish() {
    seen = @ticks.fingerprints()
    await Server.agenda.publish_together(id, seen) catch refusal {
      changed_ids = changed_in(refusal, @ticks)
      names = @ticks.renew(changed_ids, offers(@latest else []))
      if changed_ids.is_empty() { fail refusal }
      fail calls.invalid(
        "Nothing was published, since {locale.list(names)} changed after you looked. Check the list, and publish again."
      )
    }

    toasts.show("Published {seen.size.with_noun("character", "characters")}.", kind: :success)
    on.close()
  }

  <FormDialog
    form_id="together"
    is_changed={@ticks.has_editors_choices()}
    aria-label="Agreed characters"
    class="together"
    on.close={on.close()}
  >
    <form id="together" on.submit={await publish()}>
      <hgroup>
        <h2>"Where the counts agree"</h2>
        <p>"Each ticked character gets its first edition, which can't be changed afterward."</p>
      </hgroup>
      <div class="offers">
        for item in offered {
          <Offer
            item={item}
            is_ticked={@ticks.has(item.id)}
            has_changed={@ticks.is_marked_changed(item.id)}
            on.tick={if value { @ticks.tick(item) } else { @ticks.untick(item.id) }}
          />
        }
      </div>
      <footer>
        <span class="muted">"{@ticks.count()} ticked"</span>
        <button type="button" on.click={on.close()}>"Cancel"</button>
        <button class="primary" disabled={@ticks.count() == 0}>"Publish"</button>
      </footer>
    </form>
  </FormDialog>
}

// The ids of the characters that a refusal is about. A round only goes once they've all left it.
fn changed_in(refusal: CallError, ticks: Ticks) -> List<Text> {
  if refusal.kind is :not_found { ticks.ids() } else { problems_by_id(refusal).keys() }
}

view Offer(item: Item, is_ticked: Bool, has_changed: Bool, on.tick: Bool) {
  reading = count.whole(item.ballots) else return

  <div class="offer">
    <div class="stack">
      <label>
        <ChoiceBox
          type="checkbox"
          aria-label="Publish {item.word.glyph} {item.word.meaning}"
          checked={is_ticked}
          on.change={on.tick(checked)}
        />
        <span class="headword">
          <Glyph text={item.word.glyph}/>{item.word.meaning}
          if has_changed { <span class="badge warning">"Changed"</span> }
        </span>
      </label>
      <Outcome supported={count.supported(item.ballots, reading)}/>
      <Supporters ballots={item.ballots} published={reading}/>
    </div>
    <div class="stack">
      <MinorityNote ballots={item.ballots} published={reading}/>
      for i, alike in item.lookalikes key i {
        <LookalikeWarning alike={alike} ballots={item.ballots}/>
      }
    </div>
  </div>
}
