// What's typed in one row of a worksheet, which needn't be a valid reading.
import ./reading { Evidence, Part, Proposal, Reading, Slot }

pub data Cells { initial: Text = "", final: Text = "", tone: Text = "", evidence: Text = "" }

pub fn Cells.showing(saved: Proposal?) -> Cells {
  Proposal { reading, evidence } = saved else return Cells {}
  Cells { initial: reading.initial, final: reading.final, tone: reading.tone, evidence }
}

// Returns none if they aren't a valid reading.
pub fn Cells.proposal(self) -> Proposal? {
  reading = Reading {
    initial: try Part.of(@initial),
    final: try Part.of(@final),
    tone: try Part.of(@tone),
  }

  Proposal { reading, evidence: try Evidence.of(@evidence) }
}

pub fn Cells.is_empty(self) -> Bool { self == Cells {} }

pub fn Cells.part(self, slot: Slot) -> edit Text {
  match slot {
    :initial => @initial
    :final => @final
    :tone => @tone
  }
}
