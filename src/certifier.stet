// Makes every decision of one run of the worker. Nothing here reads a clock or waits.
import ./certificates { Certificate }
import ./pile { Pile, Reading }
import ./record { History, SlotEntry }
import ./terms { Terms }
import ./vigil { Lapse }
import ./yard { Finished, Stop, Yard }

// `held` has every certificate so far, from this run and the earlier ones.
pub type Certifier { pub readonly yard: Yard, pub readonly held: List<Certificate> }

// Takes up the last run's streaks if it can. Also returns that run's open slot, if it's now over.
pub fn Certifier.start(
  terms: Terms,
  piles: [Pile],
  history: History,
  now: Moment,
) -> (Certifier, SlotEntry?) {
  // The time before the start earns nothing, whether its slot is over or still open.
  claim if result.1 is some(entry) { not entry.finished.slot.is_watched }
  claim if result.0.yard.slot.is_watched { result.0.yard.slot.start == now }

  // After a crash, every streak starts again.
  claim if history.stop is none {
    every pile in result.0.yard.piles { pile.streak is none }
  }

  held = history.certificates
  yard = history.stop?.resumed(terms, piles, now)
    else return (Certifier { yard: Yard.new(terms, piles, now), held }, none)
  var certifier = Certifier { yard, held }
  entry = certifier.move_on(now, :absence)
  (certifier, entry)
}

pub fn Certifier.accept(edit self, pile_index: Size, probe_index: Size, reading: Reading) {
  @yard.accept(pile_index, probe_index, reading)
}

// Catches up with the clock. If that finishes a slot, returns the entry that has to be saved.
pub fn Certifier.move_on(edit self, now: Moment, lapse: Lapse?) -> SlotEntry? {
  // A pause earns nothing, whether its slot is over or still open.
  claim if lapse is not none and result is some(entry) { not entry.finished.slot.is_watched }
  claim if lapse is not none and @yard.slot.is_watched { @yard.slot.start == now }

  // A clock that's set back sends every pile to zero.
  claim if lapse is some(:clock_set_back) {
    every pile in @yard.piles { pile.streak is none }
  }

  // A certificate is held from when it's returned, so that it isn't given again.
  claim @held == if result is some(entry) { old @held + entry.certificates } else { old @held }

  finished = try advance(edit @yard, now, lapse)
  earned = certificates.due(finished, @held)
  @held.extend(earned)
  SlotEntry { finished, certificates: earned }
}

fn advance(edit yard: Yard, now: Moment, lapse: Lapse?) -> Finished? {
  match lapse {
    none => yard.advance(now)
    some(:absence) => yard.advance_after_absence(now)
    some(:clock_set_back) => {
      yard = Yard.new(yard.terms, yard.piles, now)
      none
    }
  }
}

pub fn Certifier.stop(self, now: Moment) -> Stop { Stop { at: now, yard: @yard } }
