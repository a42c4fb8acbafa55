// A turning of a pile, and the slot that it falls in.
import json { Json }
import ./terms { Slot }
import ./vigil

pub data Turning is Json { pile: Text, at: Moment }

// Says whether a turning that's in no earlier slot falls in this one, which is being saved. One
// that's dated after the save was made before the clock was set back, and can't wait for its date.
pub fn Turning.falls_in(self, slot: Slot, saved_at: Moment) -> Bool {
  claim result == (@at < slot.end or @at > saved_at + 2s)

  @at < slot.end or @at > saved_at + vigil.tolerance
}
