// Finds parts that may be one sound spelled two ways. They're still counted apart, and this only
// lets the scholars notice.
import fields
import ../share/count
import ../share/look { look_of }
import ../share/plurality { ranked }
import ../share/reading { Ballot, Slot }

pub data Lookalikes { slot: Slot, spellings: List<Text> }

pub Lookalikes is fields.Fields

pub fn find(ballots: [Ballot]) -> List<Lookalikes> {
  Slot.all.flat_map(slot => {
    var by_look = Map<Text, List<Text>>()
    for part in ranked(count.parts(ballots, slot)) {
      by_look.get_or_insert(look_of(part), []).push(part)
    }

    alike = by_look.values().filter(spellings => spellings.size > 1)
    alike.map(spellings => Lookalikes { slot, spellings })
  })
}
