// The invariant and the lemmas behind lifetime.stet's claims.
part of lifetime

// Says whether each of the yard's streaks is a stretch of slots that ends where the open one
// starts, and the open one has no reading that's too hot.
spec fn is_backed(yard: Yard, slots: [SlotEntry]) -> Bool {
  yard.slot.end == yard.slot.start + yard.terms.slot_length
    and every pile in yard.piles { has_stretch(pile, yard.terms, yard.slot.start, slots) }
    and every pile in yard.piles {
      every probe in pile.probes {
        if probe.reading is some(reading) { reading.celsius <= 100 }
      }
    }
}

spec fn has_stretch(pile: Pile, terms: Terms, to: Moment, slots: [SlotEntry]) -> Bool {
  streak = pile.streak else return true
  ends_in_stretch(slots, subject_under(terms, pile), streak.since, to, streak.credit)
}

spec fn subject_under(terms: Terms, pile: Pile) -> Subject {
  Subject {
    pile: pile.name,
    probes: names_of(pile),
    minimum: terms.minimum,
    slot_length: terms.slot_length,
  }
}

// Says whether each streak in the slot is a stretch of `slots`, which end with it.
spec fn are_streaks_backed(finished: Finished, slots: [SlotEntry]) -> Bool {
  every pile in finished.piles { has_stretch(pile, finished.terms, finished.slot.end, slots) }
}

spec fn are_all_streaks_backed(slots: [SlotEntry]) -> Bool {
  every index, entry in slots { are_streaks_backed(entry.finished, slots[..index + 1]) }
}

spec fn is_progress_backed(progress: Progress, slots: [SlotEntry]) -> Bool {
  every course: Course { are_backed(stretches_in(progress, course), course, slots) }
}

spec fn are_backed(stretches: Stretches, course: Course, slots: [SlotEntry]) -> Bool {
  has_turned(slots, course, stretches.turned)
    and if stretches.unturned is some(stretch) {
      has_finished(slots, course, stretch, stretches.turned)
    }
}

// Says whether the certifier and any new certificates are backed, once `closed` is added to the
// slots.
spec fn is_sound_step(closed: SlotEntry?, certifier: Certifier, slots: [SlotEntry]) -> Bool {
  entry = closed
    else return is_backed(certifier.yard, slots) and is_progress_backed(certifier.progress, slots)
  is_backed(certifier.yard, slots + [entry])
    and is_progress_backed(certifier.progress, slots + [entry])
    and are_streaks_backed(entry.finished, slots + [entry])
    and every certificate in entry.certificates { is_earned(certificate, slots + [entry]) }
}

proof fn closing_is_sound(
  closed: SlotEntry?,
  before: Certifier,
  after: Certifier,
  now: Moment,
  slots: [SlotEntry],
) {
  require is_backed(before.yard, slots) and is_progress_backed(before.progress, slots)
  require if closed is some(entry) {
    is_closing(entry, before.yard, after.yard, before.held, after.progress, now)
      and has_added(after.progress, before.progress, entry.finished)
  }

  claim if closed is not none { is_sound_step(closed, after, slots) }

  entry = closed else return
  prove are_streaks_backed(entry.finished, slots + [entry])
  adding_is_sound(before.progress, after.progress, slots, entry)
}

proof fn adding_is_sound(before: Progress, after: Progress, slots: [SlotEntry], entry: SlotEntry) {
  require is_progress_backed(before, slots) and are_streaks_backed(entry.finished, slots + [entry])
  require has_added(after, before, entry.finished)
  claim is_progress_backed(after, slots + [entry])
}

proof fn stretch_has_no_gap(
  slots: [SlotEntry],
  subject: Subject,
  from: Moment,
  to: Moment,
  credit: Duration,
  moment: Moment,
) {
  claim if ends_in_stretch(slots, subject, from, to, credit) { 0s <= credit <= to - from }
  claim if ends_in_stretch(slots, subject, from, to, credit) and from <= moment < to {
    is_covered(moment, subject, slots)
  }

  last = slots.last() else return
  slot = last.finished.slot
  earlier_credit = if slot.is_watched { credit - (slot.end - slot.start) } else { credit }
  stretch_has_no_gap(slots[..slots.size - 1], subject, from, slot.start, earlier_credit, moment)
}

proof fn turned_have_no_gap(
  slots: [SlotEntry],
  course: Course,
  stretches: [TurnedStretch],
  moment: Moment,
) {
  decreases 2 * slots.size
  claim if has_turned(slots, course, stretches) {
    every each in stretches {
      is_true_at(moment, each.stretch.from, each.stretch.to, course, slots)
    }
  }

  latest = stretches.last() else return
  if slots.is_empty() { return }
  before = slots[..slots.size - 1]
  turned_have_no_gap(before, course, stretches, moment)
  finished_has_no_gap(before, course, latest.stretch, stretches[..stretches.size - 1], moment)
}

proof fn finished_has_no_gap(
  slots: [SlotEntry],
  course: Course,
  stretch: Stretch,
  earlier: [TurnedStretch],
  moment: Moment,
) {
  decreases 2 * slots.size + 1
  claim if has_finished(slots, course, stretch, earlier) {
    is_true_at(moment, stretch.from, stretch.to, course, slots) and every each in earlier {
      is_true_at(moment, each.stretch.from, each.stretch.to, course, slots)
    }
  }

  if slots.is_empty() { return }
  finished_has_no_gap(slots[..slots.size - 1], course, stretch, earlier, moment)
  turned_have_no_gap(slots, course, earlier, moment)
  stretch_has_no_gap(slots, subject_of(course), stretch.from, stretch.to, stretch.credit, moment)
}

proof fn turned_after_finishing(slots: [SlotEntry], course: Course, stretches: [TurnedStretch]) {
  require slots.size > 0 and has_turned(slots, course, stretches)
  claim has_all_finished(slots[..slots.size - 1], course, stretches)

  before = slots[..slots.size - 1]
  if before.size > 0 and has_turned(before, course, stretches) {
    turned_after_finishing(before, course, stretches)
  }
}

proof fn turned_before_stretch(
  slots: [SlotEntry],
  course: Course,
  from: Moment,
  to: Moment,
  credit: Duration,
  earlier: [TurnedStretch],
) {
  require ends_in_stretch(slots, subject_of(course), from, to, credit)
  require has_turned(slots, course, earlier)
  claim has_all_finished(slots_before(from, slots), course, earlier)

  last = slots.last() else return
  latest = earlier.last() else return
  slot = last.finished.slot
  before = slots[..slots.size - 1]
  earlier_credit = if slot.is_watched { credit - (slot.end - slot.start) } else { credit }
  if slot.start == from {
    turned_after_finishing(slots, course, earlier)
  } else if has_turned(before, course, earlier) {
    turned_before_stretch(before, course, from, slot.start, earlier_credit, earlier)
  } else {
    // The turning is listed in mid-stretch, so it was entered late, and is dated between the two.
    prove latest.stretch.to < from
    finished_before_stretch(before, course, from, slot.start, earlier_credit, earlier)
  }
}

proof fn finished_before_stretch(
  slots: [SlotEntry],
  course: Course,
  from: Moment,
  to: Moment,
  credit: Duration,
  earlier: [TurnedStretch],
) {
  require ends_in_stretch(slots, subject_of(course), from, to, credit)
  require has_all_finished(slots, course, earlier)
  require earlier.last() is some(latest) and latest.stretch.to < from
  claim has_all_finished(slots_before(from, slots), course, earlier)

  last = slots.last() else return
  slot = last.finished.slot
  before = slots[..slots.size - 1]
  earlier_credit = if slot.is_watched { credit - (slot.end - slot.start) } else { credit }
  stretch_has_no_gap(slots, subject_of(course), from, to, credit, from)
  if slot.start != from {
    finished_before_stretch(before, course, from, slot.start, earlier_credit, earlier)
  }
}
