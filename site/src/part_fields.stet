// The three fields of a reading. Since spelling decides the count, each offers what the other
// scholars wrote, and there are keys for the symbols that keyboards lack.
import editing { Draft }
import widgets/combobox { Combobox }
import widgets/floating
import widgets/list_keys
import ../../share/count
import ../../share/plurality { ranked, votes_for }
import ../../share/reading { Ballot, Part, Reading, Slot }
import ../../src/readings

table symbols(slot: Slot) -> Str {
  :initial => "∅ ʔ ʰ ʷ ʲ ˤ ŋ ɲ ɳ ʈ ɖ ʂ ʐ ɕ ʑ ʃ ʒ ɣ ɦ"
  :final   => "ɑ ɐ æ ɛ ə ɨ ɪ ɔ ɯ ʉ ʊ ʌ ɤ ø ŋ ʷ ː"
  :tone    => "平 上 去 入 陰 陽 ʔ ∅"
}

// Below the field, the suggestions would cover its keys.
const above_the_field = floating.Placement { side: :top }

pub view PartFields(edit reading: Draft<Reading>, ballots: List<Ballot>) {
  <div class="parts">
    <PartField slot={:initial} part={edit @reading.initial} ballots={ballots}/>
    <PartField slot={:final} part={edit @reading.final} ballots={ballots}/>
    <PartField slot={:tone} part={edit @reading.tone} ballots={ballots}/>
  </div>
}

view PartField(slot: Slot, edit part: Draft<Part>, ballots: List<Ballot>) {
  live votes = count.parts(ballots, slot)
  live offered = ranked(@votes).filter(other => other.starts_with(@part.text()))

  <div>
    <label>
      "{slot.label} {slot.term}"
      <Combobox
        id="part-{slot.name}"
        class="part"
        text={@part.text()}
        options={@offered}
        no_options=""
        placement={above_the_field}
        form-part={edit @part}
        required
        autocapitalize="off"
        autocorrect="off"
        spellcheck="false"
        on.input={editing.enter(edit @part, value)}
        on.pick={@part.set(value)}
      >
        view row(other) {
          "{other} ({votes_for(@votes, other).with_noun("vote", "votes")})"
        }
      </Combobox>
    </label>
    <SymbolKeys
      slot={slot}
      is_disabled={not Server.readings.save.pending.is_empty()}  // A waiting form drops presses.
      on.press={
        editing.enter(edit @part, "{@part.text()}{value}")
        Window.focus("part-{slot.name}")
      }
    />
  </div>
}

// Tab stops at just one key, and the arrows move among them.
pub view SymbolKeys(slot: Slot, is_disabled: Bool = false, on.press: Text) {
  live keys = symbols(slot).split(' ').list().map(symbol => Text(symbol))

  fn move_from(at: Size, move: list_keys.Move) {
    next = list_keys.item_after(move, at, @keys.size, :wrap, _ => true) else return
    Window.focus("key-{slot.name}-{next}")
  }

  <div class="keys" role="toolbar" aria-label="Symbols for the {slot.name}">
    for i, symbol in @keys key i {
      <button
        type="button"
        id="key-{slot.name}-{i}"
        disabled={is_disabled}
        tabindex={if i == 0 { 0 } else { -1 }}
        aria-label="Add {symbol} to the {slot.name}"
        on.click={on.press(symbol)}
        on.keydown.right={move_from(i, :next)}
        on.keydown.left={move_from(i, :previous)}
      >
        {symbol}
      </button>
    }
  </div>
}
