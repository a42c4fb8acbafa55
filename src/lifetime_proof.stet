// The invariant and the lemmas behind lifetime.stet's claims.
part of lifetime

// Says whether each of the yard's streaks is a stretch of slots that ends where the open one
// starts.
spec fn is_backed(yard: Yard, slots: [SlotEntry]) -> Bool {
  yard.slot.end == yard.slot.start + yard.terms.slot_length
    and every pile in yard.piles { has_stretch(pile, yard.terms, yard.slot.start, slots) }
}

spec fn has_stretch(pile: Pile, terms: Terms, to: Moment, slots: [SlotEntry]) -> Bool {
  streak = pile.streak else return true
  ends_in_stretch(slots, subject_under(terms, pile), streak.since, to, streak.credit)
}

spec fn subject_under(terms: Terms, pile: Pile) -> Subject {
  Subject {
    pile: pile.name,
    probes: names_of(pile),
    minimum: terms.minimum,
    slot_length: terms.slot_length,
  }
}

// Says whether the yard and any new certificates are backed, once `closed` is added to the slots.
spec fn is_sound_step(closed: SlotEntry?, yard: Yard, slots: [SlotEntry]) -> Bool {
  entry = closed else return is_backed(yard, slots)
  is_backed(yard, slots + [entry])
    and every certificate in entry.certificates { is_earned(certificate, slots + [entry]) }
}

proof fn closing_is_sound(
  closed: SlotEntry?,
  before: Yard,
  after: Yard,
  held: [Certificate],
  now: Moment,
  slots: [SlotEntry],
) {
  require is_backed(before, slots)
  require if closed is some(entry) { is_closing(entry, before, after, held, now) }
  claim if closed is not none { is_sound_step(closed, after, slots) }

  entry = closed else return
  piles = entry.finished.piles
  prove every index, pile in piles {
    has_stretch(pile, before.terms, before.slot.end, slots + [entry])
  } by {
    streak_grows(entry, before, index, slots)
  }

  prove every index, pile in after.piles { names_of(pile) == names_of(piles[index]) } by {
    same_names(pile, piles[index])
  }

  prove is_backed(after, slots + [entry])
  prove every certificate in entry.certificates { is_earned(certificate, slots + [entry]) } by {
    prove every pile in piles {
      if has_probes(pile, certificate.probes) { names_of(pile) == certificate.probes }
    } by {
      has_names(pile, certificate.probes)
    }
  }
}

proof fn streak_grows(entry: SlotEntry, before: Yard, index: Int, slots: [SlotEntry]) {
  require is_backed(before, slots)
  require 0 <= index < before.piles.size, index < entry.finished.piles.size
  require entry.finished.slot.start == before.slot.start, entry.finished.slot.end == before.slot.end

  spec pile = entry.finished.piles[index]

  require is_judged(pile, before.piles[index], entry.finished.slot, before.terms.minimum)

  claim has_stretch(pile, before.terms, before.slot.end, slots + [entry])

  prove (slots + [entry])[..slots.size] == slots
  prove subject_under(before.terms, pile) == subject_under(before.terms, before.piles[index])
  prove if pile.streak is not none { was_hot(entry.finished, subject_under(before.terms, pile)) }
}

proof fn same_names(a: Pile, b: Pile) {
  require is_same_pile(a, b)
  claim names_of(a) == names_of(b)
}

proof fn has_names(pile: Pile, names: [Text]) {
  require has_probes(pile, names)
  claim names_of(pile) == names
}

proof fn stretch_has_no_gap(
  slots: [SlotEntry],
  subject: Subject,
  from: Moment,
  to: Moment,
  credit: Duration,
  moment: Moment,
) {
  claim if ends_in_stretch(slots, subject, from, to, credit) { 0s <= credit <= to - from }
  claim if ends_in_stretch(slots, subject, from, to, credit) and from <= moment < to {
    any entry in slots {
      entry.finished.slot.start <= moment < entry.finished.slot.end
        and was_hot(entry.finished, subject)
    }
  }

  last = slots.last() else return
  slot = last.finished.slot
  earlier_credit = if slot.is_watched { credit - (slot.end - slot.start) } else { credit }
  stretch_has_no_gap(slots[..slots.size - 1], subject, from, slot.start, earlier_credit, moment)
}
