// A turning of a pile, and the slot that it falls in.
import json { Json }
import ./terms { Slot }
import ./vigil

// A plain turning is recorded as it's made. A late one is entered afterward, with its time given,
// and only that kind has `entered_at`.
//
// Of several turnings between two stretches, a certificate gives the one that was recorded first.
// Slots can list them in another order. Say that the worker is stopped with a slot open until 8:40.
// The operator turns the pile at 9:00, and then enters a forgotten turning for 8:35. At the
// restart, that one falls in the old slot while the 9:00 one waits for a later slot, so it would be
// taken for the first. To prevent that, a late turning `is_extra` if the pile already has one
// waiting that's dated no earlier. An extra one can still break a streak, but never follows a
// stretch.
pub data Turning { pile: Text, at: Moment, is_extra: Bool = false, entered_at: Moment? = none }

pub Turning is Json { omits_defaults = true }

// Says whether this was entered late, with a time before `moment`. Only such a turning can come
// before something that was on record first. A plain one comes after, whatever the clock said.
pub fn Turning.is_backdated_before(self, moment: Moment) -> Bool {
  @entered_at is not none and @at < moment
}

// Says whether a turning that's in no earlier slot falls in this one, which is being saved. One
// that's dated after the save was made before the clock was set back, and can't wait for its date.
pub fn Turning.falls_in(self, slot: Slot, saved_at: Moment) -> Bool {
  claim result == (@at < slot.end or @at > saved_at + 2s)

  @at < slot.end or @at > saved_at + vigil.tolerance
}
