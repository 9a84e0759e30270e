// The editor's ticks in Publish together. The list of offers follows the server, but the editor may
// not notice a change, so a tick keeps its character as it was when it was ticked.
import ../../share/word { Word }
import ../../src/agenda { Item }

data Tick { word: Word, fingerprint: Text }

// All of these are by character id.
pub type Ticks {
  ticked: Map<Text, Tick> = Map(),
  preticked: Set<Text> = Set(),  // What would be ticked if the editor had touched nothing.
  changed: Set<Text> = Set(),    // What the last refusal named.
}

// Every character that's on offer as the dialog opens begins ticked.
pub fn Ticks.new(offered: [Item]) -> Ticks {
  var ticks = Ticks { preticked: Set.of(offered.map(item => item.id)) }
  for item in offered { ticks.tick(item) }
  ticks
}

pub fn Ticks.tick(edit self, item: Item) {
  @ticked[item.id] = Tick { word: item.word, fingerprint: item.fingerprint }
}

pub fn Ticks.untick(edit self, id: Str) { _ = @ticked.swap_remove(id) }

pub fn Ticks.ids(self) -> List<Text> { @ticked.keys() }
pub fn Ticks.count(self) -> Size { @ticked.size }
pub fn Ticks.has(self, id: Str) -> Bool { @ticked.has(id) }
pub fn Ticks.is_marked_changed(self, id: Str) -> Bool { @changed.has(id) }

// What the server is sent, to say what the editor saw.
pub fn Ticks.fingerprints(self) -> Map<Text, Text> {
  Map.of(@ticked.keys(), id => (id, @ticked[id].fingerprint))
}

// Whether closing the dialog would lose a choice, so that Escape has to ask. That's any tick that
// the editor has left other than as it was offered, even if its character has since left the list.
pub fn Ticks.has_editors_choices(self) -> Bool { Set.of(@ticked.keys()) != @preticked }

// Takes in a refusal of these characters, and returns their names. Each stays ticked, as it is now,
// if it's still on offer.
pub fn Ticks.renew(edit self, changed_ids: [Text], offered: [Item]) -> List<Text> {
  names = changed_ids.filter_map(id => @ticked.get(id)?.word.named())
  @changed = Set.of(changed_ids)
  for id in changed_ids { @untick(id) }
  for item in offered {
    if @changed.has(item.id) { @tick(item) }
  }

  // A tick that the refusal took away isn't the editor's untick.
  for id in changed_ids {
    if not @has(id) { _ = @preticked.swap_remove(id) }
  }

  names
}
