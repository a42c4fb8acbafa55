// All the piles, as they move from one slot to the next. Nothing here reads a clock or waits.
import json { Json }
import ./pile { Pile, Reading, is_all_hot }
import ./terms { Slot, Terms }

// The piles' streaks are as they stood when the current slot began.
pub type Yard { pub readonly terms: Terms, pub readonly slot: Slot, pub readonly piles: List<Pile> }
  claim @slot.start <= @slot.end

  // No reading from before or after the slot is ever held for it.
  claim every pile in @piles {
    every probe in pile.probes {
      if probe.reading is some(reading) { @slot.start <= reading.at < @slot.end }
    }
  }

  // No pile ever has more credit than the time that has passed since its streak began.
  claim every pile in @piles {
    if pile.streak is some(streak) { 0s <= streak.credit <= @slot.start - streak.since }
  }

pub Yard is Json

// A slot that's over, with its readings and the streaks that they led to.
pub data Finished is Json { terms: Terms, slot: Slot, piles: List<Pile> }

// The yard as it stood when the worker was told to stop.
pub data Stop is Json { at: Moment, yard: Yard }

// Starts a slot at `now`, with these piles at zero.
pub fn Yard.new(terms: Terms, piles: [Pile], now: Moment) -> Yard {
  claim result.terms == terms and result.slot.start == now and result.piles.size == piles.size
  claim every pile in result.piles { pile.streak is none }

  Yard { terms, slot: terms.slot_at(now), piles: piles.map(pile => pile.at_zero()) }
}

// Takes up the slot that was open when the last run stopped, with the readings that it had, so a
// restart can't hide a cold one. Returns none if the streaks can't be trusted under these terms.
pub fn Stop.resumed(self, terms: Terms, piles: [Pile], now: Moment) -> Yard? {
  claim (result is not none)
    == (now >= @at
      and terms.minimum == @yard.terms.minimum
      and terms.slot_length == @yard.terms.slot_length)

  // The interrupted slot earns nothing, and a pile only gets back what it had with the same probes.
  claim if result is some(yard) {
    yard.terms == terms
      and yard.slot == Slot { ..@yard.slot, is_watched: false }
      and yard.piles.size == piles.size
      and every index, pile in yard.piles {
        pile.name == piles[index].name
          and (pile.streak is none
            or (@yard.piles.has(pile) and pile.probe_names() == piles[index].probe_names()))
      }
  }

  // If the clock has been set back, there's no telling how long the stop was.
  if now < @at { return none }
  if terms.minimum != @yard.terms.minimum or terms.slot_length != @yard.terms.slot_length {
    return none
  }

  carried = piles.map(pile => @yard.saved_state_of(pile))
  Yard { terms, slot: Slot { ..@yard.slot, is_watched: false }, piles: carried }
}

fn Yard.saved_state_of(self, pile: Pile) -> Pile {
  @piles.first_where(saved => saved.name == pile.name and saved.probe_names() == pile.probe_names())
    else pile.at_zero()
}

// Keeps a probe's answer if it's the first to arrive within the slot.
pub fn Yard.accept(edit self, pile_index: Size, probe_index: Size, reading: Reading) {
  require pile_index < @piles.size and probe_index < @piles[pile_index].probes.size

  // A reading is never replaced, so a hot one can't hide a cold one. A late one fills no gap.
  spec held = old @piles[pile_index].probes[probe_index].reading
  claim @piles[pile_index].probes[probe_index].reading
    == if held is none and @slot.start <= reading.at < @slot.end { reading } else { held }

  // An answer changes no streak, and never stands in for another probe's.
  claim @terms == old @terms and @slot == old @slot and @piles.size == old @piles.size
  claim every index, before in old @piles {
    @piles[index].streak == before.streak
      and @piles[index].probes.size == before.probes.size
      and every position, probe in before.probes {
        (index == pile_index and position == probe_index) or @piles[index].probes[position] == probe
      }
  }

  edit probe = @piles[pile_index].probes[probe_index]
  if probe.reading is none and @slot.contains(reading.at) { probe.reading = reading }
}

// Like `advance`, when the worker hasn't been running until `now`.
pub fn Yard.advance_after_absence(edit self, now: Moment) -> Finished? {
  claim (result is none) == (now < old @slot.end)

  // No pile gains anything, and nor can it from a slot that began while the worker was away.
  claim if result is some(finished) {
    every index, before in old @piles { finished.piles[index].credit() <= before.credit() }
  }

  claim every index, before in old @piles { @piles[index].credit() <= before.credit() }
  claim if @slot.is_watched { @slot.start == now }

  @slot.is_watched = false
  finished = @advance(now)
  if @slot.start < now { @slot.is_watched = false }
  finished
}

// If the slot is over at `now`, judges each pile, opens the next slot and returns the finished one.
pub fn Yard.advance(edit self, now: Moment) -> Finished? {
  claim (result is none) == (now < old @slot.end)
  claim if result is none { identical(self, old self) }
  claim @terms == old @terms and @piles.size == old @piles.size

  // Each pile is judged by its own readings alone.
  claim if result is some(finished) {
    finished.terms == @terms and finished.slot == old @slot and finished.piles.size == @piles.size
  }

  claim if result is some(finished) {
    every index, before in old @piles {
      finished.piles[index].name == before.name
        and finished.piles[index].credit() == credit_after(before, old @slot, @terms)
    }
  }

  // The next slot starts with no readings.
  claim if result is not none {
    every pile in @piles {
      every probe in pile.probes { probe.reading is none }
    }
  }

  // Streaks go on only in the very next slot. If that has passed too, its readings are missing.
  claim if result is some(finished) and now < old @slot.end + @terms.slot_length {
    @slot.start == old @slot.end
      and @slot.end == @slot.start + @terms.slot_length
      and every index, pile in @piles { pile.streak == finished.piles[index].streak }
  }

  claim if now >= old @slot.end + @terms.slot_length {
    every pile in @piles { pile.streak is none }
  }

  if now < @slot.end { return none }
  judged = @piles.map(pile => pile.judged(@slot, @terms.minimum))
  finished = Finished { terms: @terms, slot: @slot, piles: judged }

  next = @terms.slot_at(@slot.end)
  self = if next.contains(now) {
    Yard { terms: @terms, slot: next, piles: finished.piles.map(pile => pile.without_readings()) }
  } else {
    Yard.new(@terms, @piles, now)
  }

  finished
}

spec fn credit_after(pile: Pile, slot: Slot, terms: Terms) -> Duration {
  if not is_all_hot(pile, terms.minimum) { return 0s }
  if slot.is_watched { pile.credit() + (slot.end - slot.start) } else { pile.credit() }
}
