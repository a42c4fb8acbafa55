// Makes every decision of one run of the worker. Nothing here reads a clock or waits.
import ./boot { MachineTime }
import ./certificates { Certificate, are_due }
import ./history { History }
import ./pile { Believable, Pile }
import ./progress { Progress, has_added }
import ./record { SlotEntry }
import ./stop { Stop }
import ./terms { Terms }
import ./turning { Turning }
import ./vigil { Lapse }
import ./yard { Finished, Yard, has_accepted, is_judgment, opens_after }

// `held` has every certificate so far, from this run and the earlier ones.
// `turnings` are the recorded ones that haven't yet fallen in a finished slot.
// `running_since` is when this run started, or when it last found that the clock had been set back.
pub type Certifier {
  pub readonly yard: Yard,
  pub readonly held: List<Certificate>,
  pub readonly turnings: List<Turning>,
  pub readonly progress: Progress,
  pub readonly running_since: Moment,
}
  // Time spent stopped earns no credit, whatever the polling loop goes on to report.
  claim if @yard.slot.is_watched { @yard.slot.start >= @running_since }

// Takes up the last run's streaks if it can.
pub fn Certifier.start(
  terms: Terms,
  piles: [Pile],
  history: History,
  now: MachineTime,
) -> Certifier {
  claim result.running_since == now.clock

  // Nothing is carried over unless the machine is known not to have restarted.
  claim if now.boot is none or history.stop?.boot != now.boot {
    every pile in result.yard.piles { pile.streak is none }
  }

  // The last run's open slot goes on as it was.
  spec taken_up = history.stop?.resumed(terms, piles, now)
  claim if taken_up is some(saved) { result.yard == saved }

  // Otherwise, as after a crash, every streak starts again.
  claim if taken_up is none { result.yard == Yard.new(terms, piles, now.clock) }

  claim result.held == history.certificates and result.turnings == history.turnings
  claim identical(result.progress, history.progress)

  Certifier {
    yard: history.stop?.resumed(terms, piles, now) else Yard.new(terms, piles, now.clock),
    held: history.certificates,
    turnings: history.turnings,
    progress: history.progress,
    running_since: now.clock,
  }
}

pub fn Certifier.accept(edit self, pile_index: Size, probe_index: Size, reading: Believable) {
  claim has_accepted(@yard, old @yard, pile_index, probe_index, reading)
  claim identical(self, Certifier { ..old self, yard: @yard })

  @yard.accept(pile_index, probe_index, reading)
}

pub fn Certifier.add_turnings(edit self, recorded: [Turning]) {
  claim @turnings == old @turnings + recorded
  claim identical(self, Certifier { ..old self, turnings: @turnings })

  @turnings.extend(recorded)
}

// Catches up with the clock. If that finishes a slot, returns the entry that has to be saved.
// It has to have been given every turning that was recorded before `saved_at`.
pub fn Certifier.move_on(edit self, now: Moment, lapse: Lapse?, saved_at: Moment) -> SlotEntry? {
  // Unless the clock was set back, a slot is closed just when it's over, and no reading is lost.
  claim (result is not none) == (now >= old @yard.slot.end and lapse is not some(:clock_set_back))
  claim if result is some(entry) {
    is_closing(entry, old @yard, @yard, old @held, @progress, now)
  }

  claim if result is none and lapse is not some(:clock_set_back) { @yard.piles == old @yard.piles }

  // A slot that began before this run did gives no pile any credit.
  claim @running_since == if lapse is some(:clock_set_back) { now } else { old @running_since }
  claim if result is some(entry) and entry.finished.slot.start < old @running_since {
    not entry.finished.slot.is_watched and every index, before in old @yard.piles {
      entry.finished.piles[index].credit() <= before.credit()
    }
  }

  // With no lapse, no other credit is withheld.
  claim if lapse is none {
    match result {
      none => @yard == old @yard
      some(entry) => entry.finished.slot == old @yard.slot
        and @yard.slot.is_watched == (@yard.slot.start >= @running_since)
    }
  }

  // A pause earns nothing, whether its slot is over or still open.
  claim if lapse is not none and result is some(entry) { not entry.finished.slot.is_watched }
  claim if lapse is not none and @yard.slot.is_watched { @yard.slot.start == now }

  // A clock that's set back sends every pile to zero.
  claim if lapse is some(:clock_set_back) {
    every pile in @yard.piles { pile.streak is none }
  }

  // A certificate is held from when it's returned, so that it isn't given again.
  claim @held == if result is some(entry) { old @held + entry.certificates } else { old @held }

  // Only a finished slot adds a stretch or a turning to a pile's progress.
  claim match result {
    none => identical(@progress, old @progress)
    some(entry) => has_added(@progress, old @progress, entry.finished)
  }

  // No turning is lost or used twice. Each waits for its slot, and that slot is judged with it.
  spec slot_before = (old @yard).slot
  claim match result {
    none => @turnings == old @turnings
    some(entry) => entry.finished.turnings
        == (old @turnings).filter(turning => turning.falls_in(slot_before, saved_at))
      and @turnings
        == (old @turnings).filter(turning => not turning.falls_in(slot_before, saved_at))
  }

  slot = @yard.slot
  fallen = @turnings.filter(turning => turning.falls_in(slot, saved_at))
  if lapse is some(:clock_set_back) { @running_since = now }
  finished = try advance(edit @yard, now, lapse, fallen)
  if @yard.slot.start < @running_since { @yard.interrupt_slot() }
  @turnings.retain(turning => not turning.falls_in(slot, saved_at))
  @progress.add(finished)
  earned = certificates.due(finished, @held, @progress)
  @held.extend(earned)
  SlotEntry { finished, certificates: earned }
}

// Moves a yard on to `now`, and returns its slot if that's over.
fn advance(edit yard: Yard, now: Moment, lapse: Lapse?, turnings: [Turning]) -> Finished? {
  match lapse {
    none => yard.advance(now, turnings)
    some(:absence) => yard.advance_after_absence(now, turnings)
    some(:clock_set_back) => {
      yard = Yard.new(yard.terms, yard.piles, now)
      none
    }
  }
}

pub fn Certifier.stop(self, now: MachineTime) -> Stop {
  // The open slot is kept with its readings, so that a restart can't hide a cold one.
  claim result.at == now.clock
    and result.boot == now.boot
    and result.uptime == now.uptime
    and result.yard == @yard

  Stop { at: now.clock, boot: now.boot, uptime: now.uptime, yard: @yard }
}

// Says whether `entry` closes the slot of the yard `before` at `now`, which leaves it as `after`.
pub spec fn is_closing(
  entry: SlotEntry,
  before: Yard,
  after: Yard,
  held: [Certificate],
  progress: Progress,
  now: Moment,
) -> Bool {
  entry.finished.slot.start == before.slot.start
    and entry.finished.slot.end == before.slot.end
    and is_judgment(entry.finished, before)
    and opens_after(after, entry.finished, now)
    and are_due(entry.certificates, entry.finished, held, progress)
}
