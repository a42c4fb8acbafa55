// Proves that every certificate in a record is backed by an unbroken stretch of hot slots.
//
// The program doesn't call this module. It stands in for the polling loop and the disk, and puts
// the worker's own Certifier through any list of events, at any times.
import ./boot { BootId }
import ./certificates { Certificate }
import ./certifier { Certifier, is_closing }
import ./pile { Believable, Pile, Reading }
import ./progress { Progress }
import ./record { History, SlotEntry }
import ./terms { Celsius, Terms }
import ./turning { Turning }
import ./vigil { Lapse }
import ./yard { Finished, Stop, Yard }

part lifetime_proof

// Each start of the worker may have other terms and other piles, and follow a restart of the
// machine.
pub data Launch { terms: Terms, piles: List<Pile>, at: Moment, boot: BootId? }

pub type Event =
  | answer(pile_index: Size, probe_index: Size, Believable)
  | turning(Turning)
  | look(now: Moment, Lapse?, saved_at: Moment)
  | restart(stopped_at: Moment, stopped_in: BootId?, Launch)
  | crash(unsaved_count: Size, Launch)

// Returns the slots that are in the record after these events.
pub fn record_after(first: Launch, events: [Event]) -> List<SlotEntry> {
  claim are_all_earned(result)

  var (certifier, _) = Certifier.start(first.terms, first.piles, History {}, first.at, first.boot)
  var slots = List<SlotEntry>()
  for event in events {
    // Each live streak is a stretch of the slots so far, so a certificate that states it is earned.
    invariant are_all_earned(slots) and is_backed(certifier.yard, slots)

    if event is :crash(unsaved_count, _) { slots.truncate(max(slots.size - unsaved_count, 0)) }
    if apply(edit certifier, event, slots) is some(entry) { slots.push(entry) }
  }

  slots
}

fn apply(edit certifier: Certifier, event: Event, slots: [SlotEntry]) -> SlotEntry? {
  proved require event is :crash(_, _) or is_backed(certifier.yard, slots)
  claim is_sound_step(result, certifier.yard, slots)

  match event {
    :answer(pile_index, probe_index, reading) => {
      certifier.accept(pile_index, probe_index, reading)
      none
    }
    :turning(turning) => {
      certifier.add_turnings([turning])
      none
    }
    :look(now, lapse, saved_at) => look(edit certifier, now, lapse, saved_at, slots)
    :restart(stopped_at, stopped_in, launch) =>
      relaunch(edit certifier, certifier.stop(stopped_at, stopped_in), launch, slots)
    :crash(_, launch) => relaunch(edit certifier, none, launch, slots)
  }
}

fn relaunch(
  edit certifier: Certifier,
  stop: Stop?,
  launch: Launch,
  slots: [SlotEntry],
) -> SlotEntry? {
  proved require if stop is some(saved) { is_backed(saved.yard, slots) }
  claim is_sound_step(result, certifier.yard, slots)

  // The time before the start earns nothing, whether its slot is over or still open.
  claim if result is some(entry) { not entry.finished.slot.is_watched }
  claim if certifier.yard.slot.is_watched { certifier.yard.slot.start == launch.at }

  // Nothing is certified at a start unless the machine is known not to have restarted.
  claim if launch.boot is none or stop?.boot != launch.boot { result is none }

  held = slots.flat_map(entry => entry.certificates)
  var progress = Progress.new()
  for entry in slots { progress.add(entry.finished) }
  history = History {
    has_entries: true,
    certificates: held,
    progress,
    turnings: certifier.turnings,
    stop,
  }

  (next, lapse) = Certifier.start(launch.terms, launch.piles, history, launch.at, launch.boot)
  certifier = next
  if lapse is none { return none }
  look(edit certifier, launch.at, lapse, launch.at, slots)
}

fn look(
  edit certifier: Certifier,
  now: Moment,
  lapse: Lapse?,
  saved_at: Moment,
  slots: [SlotEntry],
) -> SlotEntry? {
  proved require is_backed(certifier.yard, slots)
  claim is_sound_step(result, certifier.yard, slots)

  spec before = certifier
  closed = certifier.move_on(now, lapse, saved_at)
  proof closing_is_sound(
    closed, before.yard, certifier.yard, before.held, certifier.progress, now, slots,
  )
  closed
}

// Says whether every certificate was earned in the slots that lead up to it.
pub spec fn are_all_earned(slots: [SlotEntry]) -> Bool {
  every index, entry in slots {
    every certificate in entry.certificates { is_earned(certificate, slots[..index + 1]) }
  }
}

pub spec fn is_earned(certificate: Certificate, slots: [SlotEntry]) -> Bool {
  certificate.credit >= certificate.terms.required
    and ends_in_stretch(
      slots,
      subject_of(certificate),
      certificate.from,
      certificate.to,
      certificate.credit,
    )
}

// What stays the same throughout a stretch. The hours required may change in the middle of one.
pub spec data Subject { pile: Text, probes: List<Text>, minimum: Celsius, slot_length: Duration }

pub spec fn subject_of(certificate: Certificate) -> Subject {
  Subject {
    pile: certificate.pile,
    probes: certificate.probes,
    minimum: certificate.terms.minimum,
    slot_length: certificate.terms.slot_length,
  }
}

// Says whether the last of `slots` run back to back from `from` to `to`, are all hot, and were
// watched for `credit` in all.
pub spec fn ends_in_stretch(
  slots: [SlotEntry],
  subject: Subject,
  from: Moment,
  to: Moment,
  credit: Duration,
) -> Bool {
  last = slots.last() else return false
  slot = last.finished.slot
  earlier_credit = if slot.is_watched { credit - (slot.end - slot.start) } else { credit }
  slot.end == to
    and was_hot(last.finished, subject)
    and ((slot.start == from and earlier_credit == 0s)
      or ends_in_stretch(slots[..slots.size - 1], subject, from, slot.start, earlier_credit))
}

// Says whether the slot is of the right length, and each probe gave a hot reading within it,
// which a working thermometer in compost could have given.
pub spec fn was_hot(finished: Finished, subject: Subject) -> Bool {
  slot = finished.slot
  slot.start <= slot.end
    and slot.end == slot.start + subject.slot_length
    and any pile in finished.piles {
      pile.name == subject.pile
        and names_of(pile) == subject.probes
        and pile.probes.size > 0
        and every probe in pile.probes {
          probe.reading is some(reading)
            and subject.minimum <= reading.celsius <= 100
            and slot.start <= reading.at < slot.end
        }
    }
}

pub spec fn names_of(pile: Pile) -> [Text] { pile.probes.map(probe => probe.name) }

// The harm would be compost that's sold as safe, and wasn't hot for the time that's stated.
pub proof fn no_certificate_overstates(
  certificate: Certificate,
  slots: [SlotEntry],
  moment: Moment,
) {
  require is_earned(certificate, slots)

  claim certificate.to - certificate.from >= certificate.terms.required
  claim if certificate.from <= moment < certificate.to {
    any entry in slots {
      entry.finished.slot.start <= moment < entry.finished.slot.end
        and was_hot(entry.finished, subject_of(certificate))
    }
  }

  stretch_has_no_gap(
    slots,
    subject_of(certificate),
    certificate.from,
    certificate.to,
    certificate.credit,
    moment,
  )
}
