// What's typed in one row of a worksheet, which needn't be a valid reading.
import ./reading { Proposal, Slot }

pub data Cells { initial: Text = "", final: Text = "", tone: Text = "", evidence: Text = "" }

pub fn Cells.showing(saved: Proposal?) -> Cells {
  Proposal { reading, evidence } = saved else return Cells {}
  Cells { initial: reading.initial, final: reading.final, tone: reading.tone, evidence }
}

pub fn Cells.is_empty(self) -> Bool { self == Cells {} }

pub fn Cells.part(self, slot: Slot) -> edit Text {
  match slot {
    :initial => @initial
    :final => @final
    :tone => @tone
  }
}
