// The invariant and the lemmas behind lifetime.stet's claims.
part of lifetime

// Says whether each of the yard's streaks is a stretch of slots that ends where the open one
// starts, and the open one has no reading that's too hot.
spec fn is_backed(yard: Yard, slots: [SlotEntry]) -> Bool {
  yard.slot.end == yard.slot.start + yard.terms.slot_length
    and every pile in yard.piles { has_stretch(pile, yard.terms, yard.slot.start, slots) }
    and every pile in yard.piles {
      every probe in pile.probes {
        if probe.reading is some(reading) { reading.celsius <= 100 }
      }
    }
}

spec fn has_stretch(pile: Pile, terms: Terms, to: Moment, slots: [SlotEntry]) -> Bool {
  streak = pile.streak else return true
  ends_in_stretch(slots, subject_under(terms, pile), streak.since, to, streak.credit)
}

spec fn subject_under(terms: Terms, pile: Pile) -> Subject {
  Subject {
    pile: pile.name,
    probes: names_of(pile),
    minimum: terms.minimum,
    slot_length: terms.slot_length,
  }
}

// Says whether the yard and any new certificates are backed, once `closed` is added to the slots.
spec fn is_sound_step(closed: SlotEntry?, yard: Yard, slots: [SlotEntry]) -> Bool {
  entry = closed else return is_backed(yard, slots)
  is_backed(yard, slots + [entry])
    and every certificate in entry.certificates { is_earned(certificate, slots + [entry]) }
}

proof fn closing_is_sound(
  closed: SlotEntry?,
  before: Yard,
  after: Yard,
  held: [Certificate],
  progress: Progress,
  now: Moment,
  slots: [SlotEntry],
) {
  require is_backed(before, slots)
  require if closed is some(entry) { is_closing(entry, before, after, held, progress, now) }
  claim if closed is not none { is_sound_step(closed, after, slots) }
}

proof fn stretch_has_no_gap(
  slots: [SlotEntry],
  subject: Subject,
  from: Moment,
  to: Moment,
  credit: Duration,
  moment: Moment,
) {
  claim if ends_in_stretch(slots, subject, from, to, credit) { 0s <= credit <= to - from }
  claim if ends_in_stretch(slots, subject, from, to, credit) and from <= moment < to {
    any entry in slots {
      entry.finished.slot.start <= moment < entry.finished.slot.end
        and was_hot(entry.finished, subject)
    }
  }

  last = slots.last() else return
  slot = last.finished.slot
  earlier_credit = if slot.is_watched { credit - (slot.end - slot.start) } else { credit }
  stretch_has_no_gap(slots[..slots.size - 1], subject, from, slot.start, earlier_credit, moment)
}
