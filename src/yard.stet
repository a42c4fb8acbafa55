// All the piles, as they move from one slot to the next. Nothing here reads a clock or waits.
import json { Json }
import ./pile { Believable, Pile, Reading, is_blank_copy, is_judged, is_same_pile }
import ./terms { Slot, Terms }
import ./turning { Turning }

// The piles' streaks are as they stood when the current slot began.
pub type Yard { pub readonly terms: Terms, pub readonly slot: Slot, pub readonly piles: List<Pile> }
  claim @slot.start <= @slot.end

  // No reading from before or after the slot is ever held for it.
  claim every pile in @piles {
    every probe in pile.probes {
      if probe.reading is some(reading) { @slot.start <= reading.at < @slot.end }
    }
  }

  // No pile ever has more credit than the time that has passed since its streak began.
  claim every pile in @piles {
    if pile.streak is some(streak) { 0s <= streak.credit <= @slot.start - streak.since }
  }

pub Yard is Json

// A slot that's over, with its readings, the turnings that fell in it and the streaks that they led
// to.
pub data Finished { terms: Terms, slot: Slot, piles: List<Pile>, turnings: List<Turning> = [] }

pub Finished is Json { omits_defaults = true }

// Starts a slot at `now`, with these piles at zero.
pub fn Yard.new(terms: Terms, piles: [Pile], now: Moment) -> Yard {
  claim result.terms == terms and result.piles.size == piles.size
  claim result.slot == Slot { start: now, end: now + terms.slot_length, is_watched: true }
  claim every index, pile in result.piles {
    is_blank_copy(pile, piles[index]) and pile.streak is none
  }

  Yard { terms, slot: terms.slot_at(now), piles: piles.map(pile => pile.at_zero()) }
}

// Returns the yard with its open slot interrupted, and with these terms and piles. A pile that it
// already had keeps its streak and its readings.
pub fn Yard.carried_over(self, terms: Terms, piles: [Pile]) -> Yard {
  carried = piles.map(pile => @saved_state_of(pile))
  Yard { terms, slot: Slot { ..@slot, is_watched: false }, piles: carried }
}

// Sends each pile whose streak began before its `earliest` back to zero, and keeps its readings.
pub fn Yard.without_streaks_before(self, earliest: fn(Pile) -> Moment) -> Yard {
  var piles = @piles
  for edit pile in piles { pile.drop_streak_before(earliest(pile)) }
  Yard { ..self, piles }
}

fn Yard.saved_state_of(self, pile: Pile) -> Pile {
  @piles.first_where(saved => saved.name == pile.name and saved.probe_names() == pile.probe_names())
    else pile.at_zero()
}

// Keeps a probe's answer if it's the first to arrive within the slot.
pub fn Yard.accept(edit self, pile_index: Size, probe_index: Size, reading: Believable) {
  require pile_index < @piles.size and probe_index < @piles[pile_index].probes.size
  claim has_accepted(self, old self, pile_index, probe_index, reading)

  edit probe = @piles[pile_index].probes[probe_index]
  if probe.reading is none and @slot.contains(reading.at) { probe.reading = reading }
}

// Keeps the open slot from earning anything.
pub fn Yard.interrupt_slot(edit self) { @slot.is_watched = false }

// Like `advance`, when the worker hasn't been running until `now`.
pub fn Yard.advance_after_absence(edit self, now: Moment, turnings: [Turning]) -> Finished? {
  claim (result is none) == (now < old @slot.end)
  claim if result is none {
    @terms == old @terms
      and @piles == old @piles
      and @slot == Slot { ..old @slot, is_watched: false }
  }

  claim if result is some(finished) {
    is_judgment(finished, old self)
      and finished.slot == Slot { ..old @slot, is_watched: false }
      and finished.turnings == turnings
      and opens_after(self, finished, now)
  }

  // No pile gains anything, and nor can it from a slot that began while the worker was away.
  claim if result is some(finished) {
    every index, before in old @piles { finished.piles[index].credit() <= before.credit() }
  }

  claim every index, before in old @piles { @piles[index].credit() <= before.credit() }
  claim if @slot.is_watched { @slot.start == now }

  @interrupt_slot()
  finished = @advance(now, turnings)
  if @slot.start < now { @interrupt_slot() }
  finished
}

// If the slot is over at `now`, judges each pile, opens the next slot and returns the finished one.
// `turnings` are those that fall in it.
pub fn Yard.advance(edit self, now: Moment, turnings: [Turning] = []) -> Finished? {
  claim (result is none) == (now < old @slot.end)
  claim if result is none { identical(self, old self) }
  claim if result is some(finished) {
    is_judgment(finished, old self)
      and finished.slot == old @slot
      and finished.turnings == turnings
      and opens_after(self, finished, now)
      and @slot.is_watched
  }

  if now < @slot.end { return none }
  judged = @piles.map(pile => pile.judged(@slot, @terms.minimum, turnings))
  finished = Finished { terms: @terms, slot: @slot, piles: judged, turnings }

  self = if @terms.next_slot(@slot.end, now) is some(next) {
    Yard { terms: @terms, slot: next, piles: finished.piles.map(pile => pile.without_readings()) }
  } else {
    Yard.new(@terms, @piles, now)
  }

  finished
}

// Says whether `after` is the yard `before`, once this probe has answered.
pub spec fn has_accepted(
  after: Yard,
  before: Yard,
  pile_index: Int,
  probe_index: Int,
  reading: Reading,
) -> Bool {
  is_in_time = before.slot.start <= reading.at < before.slot.end
  after.terms == before.terms
    and after.slot == before.slot
    and after.piles.size == before.piles.size
    and every index, pile in before.piles {
      is_same_pile(after.piles[index], pile)
        and after.piles[index].streak == pile.streak
        and every position, probe in pile.probes {
          // A reading is never replaced, so a hot one can't hide a cold one. A late one fills no
          // gap, and none stands in for another probe's.
          is_kept =
            index == pile_index and position == probe_index and probe.reading is none and is_in_time
          after.piles[index].probes[position].reading
            == if is_kept { reading } else { probe.reading }
        }
    }
}

// Says whether `finished` has each of the yard's piles, judged by its own readings and turnings
// alone.
pub spec fn is_judgment(finished: Finished, yard: Yard) -> Bool {
  finished.terms == yard.terms
    and finished.piles.size == yard.piles.size
    and every index, pile in finished.piles {
      is_judged(pile, yard.piles[index], finished.slot, yard.terms.minimum, finished.turnings)
    }
}

// Says whether the yard has the slot that opens at `now`, after `finished`, with no readings yet.
pub spec fn opens_after(yard: Yard, finished: Finished, now: Moment) -> Bool {
  // Streaks go on only in the very next slot. If that has passed too, its readings are missing.
  is_next = now < finished.slot.end + finished.terms.slot_length
  yard.terms == finished.terms
    and yard.slot.start == (if is_next { finished.slot.end } else { now })
    and yard.slot.end == yard.slot.start + yard.terms.slot_length
    and yard.piles.size == finished.piles.size
    and every index, pile in yard.piles {
      is_blank_copy(pile, finished.piles[index])
        and pile.streak == if is_next { finished.piles[index].streak } else { none }
    }
}
