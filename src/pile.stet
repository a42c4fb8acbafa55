// One pile: its probes' readings in the current slot, and its streak of hot slots.
import json { Json }
import time
import ./terms { Celsius, Slot, max_celsius }
import ./turning { Turning }

pub data Reading is Json { celsius: Celsius, at: Moment }

// Only these are taken from a probe. An older release saved hotter ones, which still have to open.
pub type Believable = Reading where it.celsius <= max_celsius

pub data Probe is Json { name: Text, reading: Reading? = none }

// An unbroken stretch of hot slots. `credit` leaves out those that weren't watched throughout.
pub data Streak is Json { since: Moment, credit: time.Seconds }

pub data Pile is Json { name: Text, probes: List<Probe>, streak: Streak? = none }

pub fn Pile.new(name: Str, probe_names: [Text]) -> Pile {
  Pile { name, probes: probe_names.map(probe_name => Probe { name: probe_name }) }
}

pub fn Pile.credit(self) -> Duration { @streak?.credit else 0s }

// Returns the credit that's left by these turnings, which are since the pile's last slot.
pub fn Pile.credit_after(self, turnings: [Turning]) -> Duration {
  if turnings.any(turning => @loses_streak_to(turning)) { 0s } else { @credit() }
}

fn Pile.loses_streak_to(self, turning: Turning) -> Bool {
  turning.pile == @name
    and @streak is some(streak)
    and not turning.is_backdated_before(streak.since)
}

pub fn Probe.is_hot(self, minimum: Celsius) -> Bool {
  @reading is some(reading) and reading.celsius >= minimum
}

// Says whether the pile has probes, and every one of them has reported at least the minimum.
pub spec fn is_all_hot(pile: Pile, minimum: Celsius) -> Bool {
  pile.probes.size > 0 and every probe in pile.probes {
    probe.reading is some(reading) and reading.celsius >= minimum
  }
}

// Says whether the pile's probes have just these names, in this order.
pub spec fn has_probes(pile: Pile, names: [Text]) -> Bool {
  names.size == pile.probes.size
    and every index, probe in pile.probes { probe.name == names[index] }
}

// Says whether the two have the same name, and probes with the same names.
pub spec fn is_same_pile(a: Pile, b: Pile) -> Bool {
  a.name == b.name
    and a.probes.size == b.probes.size
    and every index, probe in a.probes { probe.name == b.probes[index].name }
}

// Says whether `after` is what a finished slot, with these turnings, makes of the pile `before`.
pub spec fn is_judged(
  after: Pile,
  before: Pile,
  slot: Slot,
  minimum: Celsius,
  turnings: [Turning],
) -> Bool {
  // It keeps the readings that it was judged by.
  if after.name != before.name or after.probes != before.probes { return false }

  // One cold or missing reading breaks the streak.
  if not is_all_hot(before, minimum) { return after.streak is none }

  // So does the pile's own turning, and its slot earns nothing. But one from before the slot, when
  // no worker was running, doesn't keep a streak from beginning. And one that was entered late
  // spares a streak that began after it.
  is_turned = any turning in turnings {
    is_in_streak =
      before.streak is some(streak) and (turning.entered_at is none or streak.since <= turning.at)
    turning.pile == before.name and (turning.at >= slot.start or is_in_streak)
  }

  if is_turned { return after.streak is none }

  // A hot slot adds its length if the worker ran throughout, and otherwise changes nothing.
  if not slot.is_watched { return after.streak == before.streak }
  after.streak is some(streak)
    and streak.since == (before.streak?.since else slot.start)
    and streak.credit == (before.streak?.credit else 0s) + (slot.end - slot.start)
}

// Says whether `blank` is the same pile, with no readings.
pub spec fn is_blank_copy(blank: Pile, pile: Pile) -> Bool {
  is_same_pile(blank, pile) and every probe in blank.probes { probe.reading is none }
}

// Returns the pile with its streak extended or broken by a finished slot's readings and turnings.
pub fn Pile.judged(self, slot: Slot, minimum: Celsius, turnings: [Turning]) -> Pile {
  claim is_judged(result, self, slot, minimum, turnings)

  // Late entries take nothing from a streak that began after them, and nor do other piles'
  // turnings.
  spec began = min(@streak?.since else slot.start, slot.start)
  spec are_harmless = every turning in turnings {
    turning.pile != @name or (turning.entered_at is not none and turning.at < began)
  }

  claim if are_harmless { is_judged(result, self, slot, minimum, []) }

  is_hot = not @probes.is_empty() and @probes.all(probe => probe.is_hot(minimum))
  is_turned = turnings.any(turning => {
    (turning.pile == @name and turning.at >= slot.start) or @loses_streak_to(turning)
  })

  if is_turned or not is_hot { return Pile { ..self, streak: none } }
  if not slot.is_watched { return self }
  since = @streak?.since else slot.start
  Pile { ..self, streak: Streak { since, credit: @credit() + (slot.end - slot.start) } }
}

pub fn Pile.without_readings(self) -> Pile {
  Pile { ..self, probes: @probes.map(probe => Probe { name: probe.name }) }
}

pub fn Pile.drop_streak_before(edit self, moment: Moment) {
  if @streak is some(streak) and streak.since < moment { @streak = none }
}

pub fn Pile.at_zero(self) -> Pile { Pile { ..@without_readings(), streak: none } }

pub fn Pile.probe_names(self) -> List<Text> {
  claim has_probes(self, result)

  @probes.map(probe => probe.name)
}
