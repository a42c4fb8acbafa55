// All the piles, as they move from one slot to the next. Nothing here reads a clock or waits.
import json { Json }
import time
import ./boot { BootId, MachineTime }
import ./pile { Believable, Pile, Reading, is_blank_copy, is_judged, is_same_pile }
import ./terms { Slot, Terms }
import ./turning { Turning }
import ./vigil

// The piles' streaks are as they stood when the current slot began.
pub type Yard { pub readonly terms: Terms, pub readonly slot: Slot, pub readonly piles: List<Pile> }
  claim @slot.start <= @slot.end

  // No reading from before or after the slot is ever held for it.
  claim every pile in @piles {
    every probe in pile.probes {
      if probe.reading is some(reading) { @slot.start <= reading.at < @slot.end }
    }
  }

  // No pile ever has more credit than the time that has passed since its streak began.
  claim every pile in @piles {
    if pile.streak is some(streak) { 0s <= streak.credit <= @slot.start - streak.since }
  }

pub Yard is Json

// A slot that's over, with its readings, the turnings that fell in it and the streaks that they led
// to.
pub data Finished { terms: Terms, slot: Slot, piles: List<Pile>, turnings: List<Turning> = [] }

pub Finished is Json { omits_defaults = true }

// The yard as it stood when the worker was told to stop, and the machine's uptime at that moment.
// Older releases saved no `uptime`, or no `boot` either.
pub data Stop is Json { at: Moment, boot: BootId? = none, uptime: time.Seconds? = none, yard: Yard }

// Why the clock can't be trusted to say how long a stop has lasted.
pub table Doubt  | reason: LogLine {
  unknown_boot   | "can't tell if the machine has restarted since the stop"
  other_boot     | "the machine has restarted since the stop"
  unknown_length | "can't tell if the clock has been set back since the stop"
  clock_set_back | "the clock has been set back since the stop"
}

pub fn Stop.doubt(self, now: MachineTime) -> Doubt? {
  if now.boot is none or @boot is none { return :unknown_boot }
  if now.boot != @boot { return :other_boot }
  length = now.uptime - (@uptime else return :unknown_length)
  if length < 0s { return :unknown_length }
  true_now = @at + length
  if now.clock < @at or now.clock < true_now - vigil.tolerance { return :clock_set_back }

  // Even a smaller step back can hide that a slot was missed.
  next_end = @yard.slot.end + @yard.terms.slot_length
  if now.clock < next_end <= true_now { :clock_set_back } else { none }
}

// Starts a slot at `now`, with these piles at zero.
pub fn Yard.new(terms: Terms, piles: [Pile], now: Moment) -> Yard {
  claim result.terms == terms and result.piles.size == piles.size
  claim result.slot == Slot { start: now, end: now + terms.slot_length, is_watched: true }
  claim every index, pile in result.piles {
    is_blank_copy(pile, piles[index]) and pile.streak is none
  }

  Yard { terms, slot: terms.slot_at(now), piles: piles.map(pile => pile.at_zero()) }
}

// Takes up the slot that was open when the last run stopped, with the readings that it had, so a
// restart can't hide a cold one. Returns none if the streaks can't be trusted under these terms.
pub fn Stop.resumed(self, terms: Terms, piles: [Pile], now: MachineTime) -> Yard? {
  claim (result is not none)
    == (is_timed_truly(self, now)
      and now.boot is not none
      and now.boot == @boot
      and terms.minimum == @yard.terms.minimum
      and terms.slot_length == @yard.terms.slot_length)

  // The interrupted slot earns nothing.
  claim if result is some(yard) {
    yard.terms == terms
      and yard.slot == Slot { ..@yard.slot, is_watched: false }
      and yard.piles.size == piles.size
  }

  // A pile with the same probes gets back all that it had, and any other starts from nothing.
  claim if result is some(yard) {
    every index, pile in yard.piles {
      is_same_pile(pile, piles[index])
        and if any saved in @yard.piles { is_same_pile(saved, piles[index]) } {
          @yard.piles.has(pile)
        } else {
          is_blank_copy(pile, piles[index]) and pile.streak is none
        }
    }
  }

  if @doubt(now) is not none { return none }
  if terms.minimum != @yard.terms.minimum or terms.slot_length != @yard.terms.slot_length {
    return none
  }

  carried = piles.map(pile => @yard.saved_state_of(pile))
  Yard { terms, slot: Slot { ..@yard.slot, is_watched: false }, piles: carried }
}

// Sends each pile whose streak began before its `earliest` back to zero, and keeps its readings.
pub fn Stop.without_streaks_before(self, earliest: fn(Pile) -> Moment) -> Stop {
  var piles = @yard.piles
  for edit pile in piles { pile.drop_streak_before(earliest(pile)) }
  Stop { ..self, yard: Yard { ..@yard, piles } }
}

fn Yard.saved_state_of(self, pile: Pile) -> Pile {
  @piles.first_where(saved => saved.name == pile.name and saved.probe_names() == pile.probe_names())
    else pile.at_zero()
}

// Keeps a probe's answer if it's the first to arrive within the slot.
pub fn Yard.accept(edit self, pile_index: Size, probe_index: Size, reading: Believable) {
  require pile_index < @piles.size and probe_index < @piles[pile_index].probes.size
  claim has_accepted(self, old self, pile_index, probe_index, reading)

  edit probe = @piles[pile_index].probes[probe_index]
  if probe.reading is none and @slot.contains(reading.at) { probe.reading = reading }
}

// Keeps the open slot from earning anything.
pub fn Yard.interrupt_slot(edit self) { @slot.is_watched = false }

// Like `advance`, when the worker hasn't been running until `now`.
pub fn Yard.advance_after_absence(edit self, now: Moment, turnings: [Turning]) -> Finished? {
  claim (result is none) == (now < old @slot.end)
  claim if result is none {
    @terms == old @terms
      and @piles == old @piles
      and @slot == Slot { ..old @slot, is_watched: false }
  }

  claim if result is some(finished) {
    is_judgment(finished, old self)
      and finished.slot == Slot { ..old @slot, is_watched: false }
      and finished.turnings == turnings
      and opens_after(self, finished, now)
  }

  // No pile gains anything, and nor can it from a slot that began while the worker was away.
  claim if result is some(finished) {
    every index, before in old @piles { finished.piles[index].credit() <= before.credit() }
  }

  claim every index, before in old @piles { @piles[index].credit() <= before.credit() }
  claim if @slot.is_watched { @slot.start == now }

  @interrupt_slot()
  finished = @advance(now, turnings)
  if @slot.start < now { @interrupt_slot() }
  finished
}

// If the slot is over at `now`, judges each pile, opens the next slot and returns the finished one.
// `turnings` are those that fall in it.
pub fn Yard.advance(edit self, now: Moment, turnings: [Turning] = []) -> Finished? {
  claim (result is none) == (now < old @slot.end)
  claim if result is none { identical(self, old self) }
  claim if result is some(finished) {
    is_judgment(finished, old self)
      and finished.slot == old @slot
      and finished.turnings == turnings
      and opens_after(self, finished, now)
      and @slot.is_watched
  }

  if now < @slot.end { return none }
  judged = @piles.map(pile => pile.judged(@slot, @terms.minimum, turnings))
  finished = Finished { terms: @terms, slot: @slot, piles: judged, turnings }

  next = @terms.slot_at(@slot.end)
  self = if next.contains(now) {
    Yard { terms: @terms, slot: next, piles: finished.piles.map(pile => pile.without_readings()) }
  } else {
    Yard.new(@terms, @piles, now)
  }

  finished
}

// Says whether `after` is the yard `before`, once this probe has answered.
pub spec fn has_accepted(
  after: Yard,
  before: Yard,
  pile_index: Int,
  probe_index: Int,
  reading: Reading,
) -> Bool {
  is_in_time = before.slot.start <= reading.at < before.slot.end
  after.terms == before.terms
    and after.slot == before.slot
    and after.piles.size == before.piles.size
    and every index, pile in before.piles {
      is_same_pile(after.piles[index], pile)
        and after.piles[index].streak == pile.streak
        and every position, probe in pile.probes {
          // A reading is never replaced, so a hot one can't hide a cold one. A late one fills no
          // gap, and none stands in for another probe's.
          is_kept =
            index == pile_index and position == probe_index and probe.reading is none and is_in_time
          after.piles[index].probes[position].reading
            == if is_kept { reading } else { probe.reading }
        }
    }
}

// Says whether `finished` has each of the yard's piles, judged by its own readings and turnings
// alone.
pub spec fn is_judgment(finished: Finished, yard: Yard) -> Bool {
  finished.terms == yard.terms
    and finished.piles.size == yard.piles.size
    and every index, pile in finished.piles {
      is_judged(pile, yard.piles[index], finished.slot, yard.terms.minimum, finished.turnings)
    }
}

// Says whether the yard has the slot that opens at `now`, after `finished`, with no readings yet.
pub spec fn opens_after(yard: Yard, finished: Finished, now: Moment) -> Bool {
  // Streaks go on only in the very next slot. If that has passed too, its readings are missing.
  is_next = now < finished.slot.end + finished.terms.slot_length
  yard.terms == finished.terms
    and yard.slot.start == (if is_next { finished.slot.end } else { now })
    and yard.slot.end == yard.slot.start + yard.terms.slot_length
    and yard.piles.size == finished.piles.size
    and every index, pile in yard.piles {
      is_blank_copy(pile, finished.piles[index])
        and pile.streak == if is_next { finished.piles[index].streak } else { none }
    }
}

// Says whether the clock isn't behind the stop, has lost at most 2 s since then, and shows it if
// the slot after the open one is over.
pub spec fn is_timed_truly(stop: Stop, now: MachineTime) -> Bool {
  stopped_at = stop.uptime else return false
  true_now = stop.at + (now.uptime - stopped_at)
  next_end = stop.yard.slot.end + stop.yard.terms.slot_length
  now.uptime >= stopped_at
    and now.clock >= stop.at
    and now.clock >= true_now - 2s
    and if true_now >= next_end { now.clock >= next_end }
}
