// A stop of the worker, and whether the streaks survive it.
import json { Json }
import time
import ./boot { BootId, MachineTime }
import ./pile { Pile, is_blank_copy, is_same_pile }
import ./terms { Slot, Terms }
import ./vigil
import ./yard { Yard }

// The yard as it stood when the worker was told to stop, and the machine's time at that moment.
// That isn't a MachineTime, since older releases saved no `uptime`, or no `boot` either.
pub data Stop is Json { at: Moment, boot: BootId? = none, uptime: time.Seconds? = none, yard: Yard }

// Why the clock can't be trusted to say how long a stop has lasted.
pub table Doubt  | reason: LogLine {
  unknown_boot   | "can't tell if the machine has restarted since the stop"
  other_boot     | "the machine has restarted since the stop"
  unknown_length | "can't tell if the clock has been set back since the stop"
  clock_set_back | "the clock has been set back since the stop"
}

pub fn Stop.doubt(self, now: MachineTime) -> Doubt? {
  if now.boot is none or @boot is none { return :unknown_boot }
  if now.boot != @boot { return :other_boot }
  length = now.uptime - (@uptime else return :unknown_length)
  if length < 0s { return :unknown_length }
  true_now = @at + length
  if now.clock < @at or now.clock < true_now - vigil.tolerance { return :clock_set_back }

  // Even a smaller step back can hide that a slot was missed.
  next_end = @yard.slot.end + @yard.terms.slot_length
  if now.clock < next_end <= true_now { :clock_set_back } else { none }
}

// Takes up the slot that was open when the last run stopped, with the readings that it had, so a
// restart can't hide a cold one. Returns none if the streaks can't be trusted under these terms.
pub fn Stop.resumed(self, terms: Terms, piles: [Pile], now: MachineTime) -> Yard? {
  claim (result is not none)
    == (is_timed_truly(self, now)
      and now.boot is not none
      and now.boot == @boot
      and terms.minimum == @yard.terms.minimum
      and terms.slot_length == @yard.terms.slot_length)

  // The interrupted slot earns nothing.
  claim if result is some(yard) {
    yard.terms == terms
      and yard.slot == Slot { ..@yard.slot, is_watched: false }
      and yard.piles.size == piles.size
  }

  // A pile with the same probes gets back all that it had, and any other starts from nothing.
  claim if result is some(yard) {
    every index, pile in yard.piles {
      is_same_pile(pile, piles[index])
        and if any saved in @yard.piles { is_same_pile(saved, piles[index]) } {
          @yard.piles.has(pile)
        } else {
          is_blank_copy(pile, piles[index]) and pile.streak is none
        }
    }
  }

  if @doubt(now) is not none { return none }
  if terms.minimum != @yard.terms.minimum or terms.slot_length != @yard.terms.slot_length {
    return none
  }

  @yard.carried_over(terms, piles)
}

// Says whether the clock isn't behind the stop, has lost at most 2 s since then, and shows it if
// the slot after the open one is over.
pub spec fn is_timed_truly(stop: Stop, now: MachineTime) -> Bool {
  stopped_at = stop.uptime else return false
  true_now = stop.at + (now.uptime - stopped_at)
  next_end = stop.yard.slot.end + stop.yard.terms.slot_length
  now.uptime >= stopped_at
    and now.clock >= stop.at
    and now.clock >= true_now - 2s
    and if true_now >= next_end { now.clock >= next_end }
}
