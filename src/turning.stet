// A turning of a pile, and the slot that it falls in.
import json { Json }
import ./terms { Slot }
import ./vigil

// `entered_at` is for one that was entered late, with its time given. What that one came before and
// after goes by its date. Any other comes after all that's on record, whatever the clock said.
//
// A late one `is_extra` if the pile had a turning with no earlier date that was still waiting for
// its slot. A certificate has to give that one, though this one may fall in an earlier slot.
pub data Turning { pile: Text, at: Moment, is_extra: Bool = false, entered_at: Moment? = none }

pub Turning is Json { omits_defaults = true }

// Says whether the pile was turned at `moment` or later, given that `moment` is already on record.
pub fn Turning.is_since(self, moment: Moment) -> Bool { @entered_at is none or @at >= moment }

// Says whether a turning that's in no earlier slot falls in this one, which is being saved. One
// that's dated after the save was made before the clock was set back, and can't wait for its date.
pub fn Turning.falls_in(self, slot: Slot, saved_at: Moment) -> Bool {
  claim result == (@at < slot.end or @at > saved_at + 2s)

  @at < slot.end or @at > saved_at + vigil.tolerance
}
