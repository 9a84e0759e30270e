// Publishes a round's agreed characters at once.
import calls
import locale
import widgets/toasts
import ../../share/count
import ../../share/word { Word }
import ../../src/agenda { Item }
import ./choice_box { ChoiceBox }
import ./edition_card { MinorityNote, Supporters }
import ./form_dialog { FormDialog }
import ./glyph { Glyph }
import ./refusals { problems_by_id }
import ./standing { LookalikeWarning }
import ./syllable { Outcome }

pub fn offers(items: [Item]) -> List<Item> {
  items.filter(item => not item.is_published and count.verdict(item.ballots) is :agreed)
}

// A character as it was when it was ticked. The list follows the server, but the editor may not
// notice a change, so a tick doesn't.
data Tick { word: Word, fingerprint: Text }

fn tick(item: Item) -> Tick { Tick { word: item.word, fingerprint: item.fingerprint } }

pub view PublishTogetherDialog(id: Str, offered: List<Item>, on.close) {
  var ticks = Map.of(offered, item => (item.id, tick(item)))
  var preticked_ids = offered.map(item => item.id)  // The ticks that the editor didn't make.
  var changed_ids = List<Text>()

  // Straight after a refusal, this has the new list, while `offered` is as it was last drawn.
  live latest = Server.agenda.items(id)

  fn publish() {
    ticked = Map.of(@ticks.keys(), it => (it, @ticks[it].fingerprint))
    await Server.agenda.publish_together(id, ticked) catch refusal {
      has_round_gone = refusal.kind is :not_found  // All of its characters have left it, then.
      @changed_ids = if has_round_gone { @ticks.keys() } else { problems_by_id(refusal).keys() }
      if @changed_ids.is_empty() { fail refusal }
      var names = List<Text>()
      for changed_id in @changed_ids {
        if @ticks.swap_remove(changed_id) is some(stale) { names.push(stale.word.named()) }
      }

      for item in offers(@latest else []) {
        if @changed_ids.has(item.id) { @ticks[item.id] = tick(item) }
      }

      // A tick that the refusal took away isn't the editor's untick.
      @preticked_ids.retain(it => @ticks.has(it) or not @changed_ids.has(it))
      fail calls.invalid(
        "Nothing was published, since {locale.list(names)} changed after you looked. Check the list, and publish again."
      )
    }

    toasts.show("Published {ticked.size.with_noun("character", "characters")}.", kind: :success)
    on.close()
  }

  <FormDialog
    form_id="together"
    is_changed={@ticks.keys().sorted() != @preticked_ids.sorted()}
    aria-label="Agreed characters"
    class="together"
    on.close={on.close()}
  >
    <form id="together" on.submit={await publish()}>
      <hgroup>
        <h2>"Where the counts agree"</h2>
        <p>"Each ticked character gets its first edition, which can't be changed afterward."</p>
      </hgroup>
      <div class="offers">
        for item in offered {
          <Offer
            item={item}
            is_ticked={@ticks.has(item.id)}
            has_changed={@changed_ids.has(item.id)}
            on.tick={
              if value { @ticks[item.id] = tick(item) } else { _ = @ticks.swap_remove(item.id) }
            }
          />
        }
      </div>
      <footer>
        <span class="muted">"{@ticks.size} ticked"</span>
        <button type="button" on.click={on.close()}>"Cancel"</button>
        <button class="primary" disabled={@ticks.size == 0}>"Publish"</button>
      </footer>
    </form>
  </FormDialog>
}

view Offer(item: Item, is_ticked: Bool, has_changed: Bool, on.tick: Bool) {
  reading = count.whole(item.ballots) else return

  <div class="offer">
    <div class="stack">
      <label>
        <ChoiceBox
          type="checkbox"
          aria-label="Publish {item.word.glyph} {item.word.meaning}"
          checked={is_ticked}
          on.change={on.tick(checked)}
        />
        <span class="headword">
          <Glyph text={item.word.glyph}/>{item.word.meaning}
          if has_changed { <span class="badge warning">"Changed"</span> }
        </span>
      </label>
      <Outcome supported={count.supported(item.ballots, reading)}/>
      <Supporters ballots={item.ballots} published={reading}/>
    </div>
    <div class="stack">
      <MinorityNote ballots={item.ballots} published={reading}/>
      for i, alike in item.lookalikes key i {
        <LookalikeWarning alike={alike} ballots={item.ballots}/>
      }
    </div>
  </div>
}
