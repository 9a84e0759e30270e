// What's typed in one row of a worksheet, which needn't be a valid reading.
import calls
import ./reading { Evidence, Part, Proposal, Reading, Slot }

pub data Cells { initial: Text = "", final: Text = "", tone: Text = "", evidence: Text = "" }

pub fn Cells.showing(saved: Proposal?) -> Cells {
  Proposal { reading, evidence } = saved else return Cells {}
  Cells { initial: reading.initial, final: reading.final, tone: reading.tone, evidence }
}

// This is the only way that cells become a reading, on the server or in the page. It fails with
// what's wrong in the first bad cell.
pub fn Cells.proposal(self) -> Proposal {
  claim if succeeds { Cells.showing(result) == self }

  reading = Reading {
    initial: @valid_part(:initial),
    final: @valid_part(:final),
    tone: @valid_part(:tone),
  }

  evidence = Evidence.of(@evidence) else fail calls.invalid("Keep the evidence to 600 characters.")
  Proposal { reading, evidence }
}

fn Cells.valid_part(self, slot: Slot) -> Part {
  Part.of(@part(slot)) else fail calls.invalid(
    "The {slot.name} needs 1 to 24 characters, with no spaces. Write ∅ if there's none."
  )
}

pub fn Cells.is_empty(self) -> Bool { self == Cells {} }

pub fn Cells.part(self, slot: Slot) -> edit Text {
  match slot {
    :initial => @initial
    :final => @final
    :tone => @tone
  }
}
