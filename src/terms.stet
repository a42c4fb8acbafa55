// What a pile has to do to be certified, and the slots in which that's measured.
import json { Json }
import time

pub type Celsius = Decimal(3)

// A probe that reports more than this is broken.
pub const max_celsius: Celsius = 100

pub type Hours = Decimal(4)
pub const hours_unit = 360ms  // This is 0.0001 h.

// The record keeps times to the millisecond, so a slot has to start and end on one.
pub type SlotLength = Duration
  where it > 0s and it.micros() % 1000 == 0, "must be a whole number of milliseconds, above 0"

type PositiveSeconds = time.Seconds where it > 0s

// How often a pile has to be turned. It needs one stretch more than that.
pub type TurnCount = Int where 0 <= it <= 99

pub data Terms {
  minimum: Celsius,
  required: PositiveSeconds,
  slot_length: PositiveSeconds,
  turns: TurnCount = 0,
}

pub Terms is Json { omits_defaults = true }

// The interval in which every probe has to report once. It includes `start`, and not `end`.
pub data Slot is Json {
  start: Moment,
  end: Moment,
  is_watched: Bool,  // The worker has been running for all of it so far.
}

pub fn Slot.contains(self, moment: Moment) -> Bool { @start <= moment < @end }

pub fn Terms.slot_at(self, start: Moment) -> Slot {
  Slot { start, end: start + @slot_length, is_watched: true }
}

// Returns the slot that follows one that ended at `end`, or none if that too is over at `now`.
pub fn Terms.next_slot(self, end: Moment, now: Moment) -> Slot? {
  next = @slot_at(end)
  if next.contains(now) { next } else { none }
}

// Rounds down to the four places that --hours can have.
pub fn hours_text(length: Duration) -> Text {
  Hours.units(length / hours_unit).text().without_trailing_zeros()
}

type ExactSeconds = Decimal(6)

pub fn seconds_text(length: Duration) -> Text {
  ExactSeconds.units(length.micros()).text().without_trailing_zeros()
}
