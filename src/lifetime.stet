// Proves that every certificate in a record is backed by unbroken stretches of hot slots, with a
// turning between each and the next.
//
// The program doesn't call this module. It stands in for the polling loop and the disk, and puts
// the worker's own Certifier through any list of events, at any times.
import ./boot { MachineTime }
import ./certificates { Certificate }
import ./certifier { Certifier, is_closing }
import ./history { History }
import ./pile { Believable, Pile, Reading }
import ./progress { Course, Progress, Stretch, Stretches, TurnedStretch, has_added, stretches_in }
import ./record { SlotEntry }
import ./stop { Stop }
import ./terms { Celsius, Terms }
import ./turning { Turning }
import ./vigil { Lapse }
import ./yard { Finished, Yard }

part lifetime_proof

// Each start of the worker may have other terms and other piles, and follow a restart of the
// machine.
pub data Launch { terms: Terms, piles: List<Pile>, at: MachineTime }

pub type Event =
  | answer(pile_index: Size, probe_index: Size, Believable)
  | turning(Turning)
  | look(now: Moment, Lapse?, saved_at: Moment)
  | restart(stopped_at: MachineTime, Launch)
  | crash(unsaved_count: Size, Launch)

// Returns the slots that are in the record after these events.
pub fn record_after(first: Launch, events: [Event]) -> List<SlotEntry> {
  claim are_all_earned(result)

  var certifier = Certifier.start(first.terms, first.piles, History {}, first.at)
  var slots = List<SlotEntry>()
  for event in events {
    // Each live streak is a stretch of the slots so far, so a certificate that states it is earned.
    invariant are_all_earned(slots) and is_backed(certifier.yard, slots)

    // So was each saved streak, which is why the stretches can be worked out again after a crash.
    invariant are_all_streaks_backed(slots) and is_progress_backed(certifier.progress, slots)

    if event is :crash(unsaved_count, _) { slots.truncate(max(slots.size - unsaved_count, 0)) }
    if apply(edit certifier, event, slots) is some(entry) { slots.push(entry) }
  }

  slots
}

fn apply(edit certifier: Certifier, event: Event, slots: [SlotEntry]) -> SlotEntry? {
  proved require are_all_streaks_backed(slots)
  proved require event is :crash(_, _)
    or (is_backed(certifier.yard, slots) and is_progress_backed(certifier.progress, slots))
  claim is_sound_step(result, certifier, slots)

  match event {
    :answer(pile_index, probe_index, reading) => {
      certifier.accept(pile_index, probe_index, reading)
      none
    }
    :turning(turning) => {
      certifier.add_turnings([turning])
      none
    }
    :look(now, lapse, saved_at) => look(edit certifier, now, lapse, saved_at, slots)
    :restart(stopped_at, launch) =>
      relaunch(edit certifier, certifier.stop(stopped_at), launch, slots)
    :crash(_, launch) => relaunch(edit certifier, none, launch, slots)
  }
}

fn relaunch(
  edit certifier: Certifier,
  stop: Stop?,
  launch: Launch,
  slots: [SlotEntry],
) -> SlotEntry? {
  proved require if stop is some(saved) { is_backed(saved.yard, slots) }
  proved require are_all_streaks_backed(slots)
  claim is_sound_step(result, certifier, slots)

  // The time before the start earns nothing, whether its slot is over or still open.
  claim if result is some(entry) { not entry.finished.slot.is_watched }
  claim if certifier.yard.slot.is_watched { certifier.yard.slot.start == launch.at.clock }

  // Nothing is certified at a start unless the machine is known not to have restarted.
  claim if launch.at.boot is none or stop?.boot != launch.at.boot { result is none }

  // Whatever the clock shows, no streak outlasts a stop that may have missed a whole slot.
  spec has_missed_none = stop is some(saved)
    and saved.uptime is some(stopped_at)
    and saved.at + (launch.at.uptime - stopped_at)
      < saved.yard.slot.end + saved.yard.terms.slot_length
  claim has_missed_none or every pile in certifier.yard.piles { pile.streak is none }

  held = slots.flat_map(entry => entry.certificates)
  progress = progress_in(slots)
  history = History {
    has_entries: true,
    certificates: held,
    progress,
    turnings: certifier.turnings,
    stop,
  }

  certifier = Certifier.start(launch.terms, launch.piles, history, launch.at)
  if certifier.yard.slot.is_watched { return none }  // It's a new slot, and not the last run's.
  look(edit certifier, launch.at.clock, none, launch.at.clock, slots)
}

// Works out the stretches from the slots, as a start does.
fn progress_in(slots: [SlotEntry]) -> Progress {
  proved require are_all_streaks_backed(slots)
  claim is_progress_backed(result, slots)

  var progress = Progress.new()
  for index, entry in slots {
    spec before = progress
    progress.add(entry.finished)
    proof adding_is_sound(before, progress, slots[..index], entry)
  }

  progress
}

fn look(
  edit certifier: Certifier,
  now: Moment,
  lapse: Lapse?,
  saved_at: Moment,
  slots: [SlotEntry],
) -> SlotEntry? {
  proved require is_backed(certifier.yard, slots) and is_progress_backed(certifier.progress, slots)
  claim is_sound_step(result, certifier, slots)

  spec before = certifier
  closed = certifier.move_on(now, lapse, saved_at)
  proof closing_is_sound(closed, before, certifier, now, slots)
  closed
}

// Says whether every certificate was earned in the slots that lead up to it.
pub spec fn are_all_earned(slots: [SlotEntry]) -> Bool {
  every index, entry in slots {
    every certificate in entry.certificates { is_earned(certificate, slots[..index + 1]) }
  }
}

pub spec fn is_earned(certificate: Certificate, slots: [SlotEntry]) -> Bool {
  course = Course { pile: certificate.pile, probes: certificate.probes, terms: certificate.terms }
  certificate.earlier.size == certificate.terms.turns
    and just_finished(slots, course, certificate.last)
    and has_turned(slots, course, certificate.earlier)
}

// Says whether the last of `slots` finishes this stretch, under the course's terms.
pub spec fn just_finished(slots: [SlotEntry], course: Course, stretch: Stretch) -> Bool {
  slots.last() is some(last)
    and last.finished.terms == course.terms
    and stretch.credit >= course.terms.required
    and ends_in_stretch(slots, subject_of(course), stretch.from, stretch.to, stretch.credit)
}

// Says whether the slots have these stretches in order, and each one's turning in a later slot than
// its end, and no later than the next one's. One that was entered late is also dated no earlier
// than that end. As no stretch has a turning inside, it's between them.
pub spec fn has_turned(slots: [SlotEntry], course: Course, stretches: [TurnedStretch]) -> Bool {
  decreases 2 * slots.size

  latest = stretches.last() else return true
  last = slots.last() else return false
  before = slots[..slots.size - 1]
  has_turned(before, course, stretches)
    or (lists_turning(last.finished, course.pile, latest)
      and has_finished(before, course, latest.stretch, stretches[..stretches.size - 1]))
}

pub spec fn lists_turning(finished: Finished, pile: Text, turned: TurnedStretch) -> Bool {
  any turning in finished.turnings {
    turning.pile == pile
      and turning.at == turned.turned_at
      and (turning.entered_at is none or turned.stretch.to <= turning.at)
  }
}

// Says whether the slots have this stretch, after the `earlier` ones and their turnings.
pub spec fn has_finished(
  slots: [SlotEntry],
  course: Course,
  stretch: Stretch,
  earlier: [TurnedStretch],
) -> Bool {
  decreases 2 * slots.size + 1

  slots.size > 0
    and (has_finished(slots[..slots.size - 1], course, stretch, earlier)
      or (just_finished(slots, course, stretch) and has_turned(slots, course, earlier)))
}

// What stays the same throughout a stretch. The hours and the turns may change during one.
pub spec data Subject { pile: Text, probes: List<Text>, minimum: Celsius, slot_length: Duration }

pub spec fn subject_of(course: Course) -> Subject {
  Subject {
    pile: course.pile,
    probes: course.probes,
    minimum: course.terms.minimum,
    slot_length: course.terms.slot_length,
  }
}

// Says whether the last of `slots` run back to back from `from` to `to`, are all hot, were
// watched for `credit` in all, and have no turning of the pile but ones from before they began.
// Only the first may list one that wasn't entered late.
pub spec fn ends_in_stretch(
  slots: [SlotEntry],
  subject: Subject,
  from: Moment,
  to: Moment,
  credit: Duration,
) -> Bool {
  last = slots.last() else return false
  slot = last.finished.slot
  earlier_credit = if slot.is_watched { credit - (slot.end - slot.start) } else { credit }
  is_first = slot.start == from and earlier_credit == 0s
  slot.end == to
    and was_hot(last.finished, subject)
    and (every turning in last.finished.turnings {
      if turning.pile == subject.pile {
        turning.at < from and (is_first or turning.entered_at is not none)
      }
    })
    and (is_first
      or ends_in_stretch(slots[..slots.size - 1], subject, from, slot.start, earlier_credit))
}

// Says whether the slot is of the right length, and each probe gave a hot reading within it,
// which a working thermometer in compost could have given.
pub spec fn was_hot(finished: Finished, subject: Subject) -> Bool {
  slot = finished.slot
  slot.start <= slot.end
    and slot.end == slot.start + subject.slot_length
    and any pile in finished.piles {
      pile.name == subject.pile
        and names_of(pile) == subject.probes
        and pile.probes.size > 0
        and every probe in pile.probes {
          probe.reading is some(reading)
            and subject.minimum <= reading.celsius <= 100
            and slot.start <= reading.at < slot.end
        }
    }
}

pub spec fn names_of(pile: Pile) -> [Text] { pile.probes.map(probe => probe.name) }

// The harm would be compost that's sold as safe, and wasn't hot and undisturbed for each of the
// times that are stated.
pub proof fn no_certificate_overstates(
  certificate: Certificate,
  slots: [SlotEntry],
  moment: Moment,
) {
  require is_earned(certificate, slots)

  spec course = Course {
    pile: certificate.pile,
    probes: certificate.probes,
    terms: certificate.terms,
  }

  spec last = certificate.last
  claim is_true_at(moment, last.from, last.to, course, slots)
  claim every earlier in certificate.earlier {
    is_true_at(moment, earlier.stretch.from, earlier.stretch.to, course, slots)
  }

  stretch_has_no_gap(slots, subject_of(course), last.from, last.to, last.credit, moment)
  turned_have_no_gap(slots, course, certificate.earlier, moment)
}

// A turning that's entered late could make one spell of heat pass for two stretches. But wherever a
// stretch is finished, the one before it was finished in a slot before its first.
pub proof fn no_heat_counts_twice(
  slots: [SlotEntry],
  course: Course,
  stretch: Stretch,
  earlier: [TurnedStretch],
) {
  require just_finished(slots, course, stretch) and has_turned(slots, course, earlier)
  claim has_all_finished(slots_before(stretch.from, slots), course, earlier)

  turned_before_stretch(slots, course, stretch.from, stretch.to, stretch.credit, earlier)
}

pub spec fn has_all_finished(
  slots: [SlotEntry],
  course: Course,
  stretches: [TurnedStretch],
) -> Bool {
  latest = stretches.last() else return true
  has_finished(slots, course, latest.stretch, stretches[..stretches.size - 1])
}

// Returns the slots that come before the latest one that starts at `start`.
pub spec fn slots_before(start: Moment, slots: [SlotEntry]) -> [SlotEntry] {
  last = slots.last() else return []
  before = slots[..slots.size - 1]
  if last.finished.slot.start == start { before } else { slots_before(start, before) }
}

// Says whether the period is long enough, and if it includes `moment`, a hot slot on record does
// too.
pub spec fn is_true_at(
  moment: Moment,
  from: Moment,
  to: Moment,
  course: Course,
  slots: [SlotEntry],
) -> Bool {
  to - from >= course.terms.required
    and if from <= moment < to { is_covered(moment, subject_of(course), slots) }
}

pub spec fn is_covered(moment: Moment, subject: Subject, slots: [SlotEntry]) -> Bool {
  any entry in slots {
    entry.finished.slot.start <= moment < entry.finished.slot.end
      and was_hot(entry.finished, subject)
      and every turning in entry.finished.turnings {
        if turning.pile == subject.pile { turning.at < entry.finished.slot.start }
      }
  }
}
