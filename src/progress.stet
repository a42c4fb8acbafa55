// The stretches that each pile has finished on the way to a certificate, and the turnings after
// them.
//
// This isn't saved. It's worked out from the slots, so a stretch lasts just as long as they do.
import json { Json }
import time
import ./pile { Pile }
import ./terms { Terms }
import ./turning { Turning }
import ./yard { Finished }

// A streak, as it stood at the end of the slot in which it reached the hours. The worker watched
// `credit` of that time.
pub data Stretch is Json { from: Moment, to: Moment, credit: time.Seconds }

// Like a slot, a stretch doesn't include its end.
pub fn Stretch.contains(self, moment: Moment) -> Bool { @from <= moment < @to }

// A stretch, and the first turning after it.
pub data TurnedStretch is Json { stretch: Stretch, turned_at: Moment }

// The stretches that a pile has finished so far: those that a turning has followed, and any that's
// waiting for one. The last that the pile needs is never here, since it earns the certificate.
pub data Stretches { turned: List<TurnedStretch> = [], unturned: Stretch? = none }

pub fn Stretches.around(self, moment: Moment) -> Stretch? {
  if @unturned is some(stretch) and stretch.contains(moment) { return stretch }
  @turned.first_where(each => each.stretch.contains(moment))?.stretch
}

// What has to be the same for stretches to add up.
pub data Course { pile: Text, probes: List<Text>, terms: Terms }

pub type Progress { pub readonly by_course: Map<Course, Stretches> = Map() }

pub fn Progress.new() -> Progress { Progress {} }

fn course_of(pile: Pile, terms: Terms) -> Course {
  Course { pile: pile.name, probes: pile.probe_names(), terms }
}

pub fn Progress.of(self, pile: Pile, terms: Terms) -> Stretches {
  @by_course.get(course_of(pile, terms)) else Stretches {}
}

// Takes in the record's next slot.
pub fn Progress.add(edit self, finished: Finished) {
  claim has_added(self, old self, finished)

  if not finished.turnings.is_empty() { @add_turnings(finished.turnings) }
  if finished.terms.turns > 0 { @add_stretches(finished) }
}

// A turning counts under any terms, since the pile may go back to them.
fn Progress.add_turnings(edit self, turnings: [Turning]) {
  claim every course: Course {
    is_after_turnings(
      stretches_in(self, course),
      stretches_in(old self, course),
      course.pile,
      turnings,
    )
  }

  for course, edit stretches in @by_course {
    invariant every key: Course { @by_course.has(key) == (old @by_course).has(key) }
    invariant every key, now in @by_course {
      if _rest.has(key) {
        now == stretches_in(old self, key)
      } else {
        is_after_turnings(now, stretches_in(old self, key), key.pile, turnings)
      }
    }

    stretches.turn(course.pile, turnings)
  }
}

fn Progress.add_stretches(edit self, finished: Finished) {
  claim every course: Course {
    is_after_heat(
      stretches_in(self, course),
      stretches_in(old self, course),
      course,
      finished.piles,
      finished,
    )
  }

  for index, pile in finished.piles {
    invariant every course: Course {
      is_after_heat(
        stretches_in(self, course),
        stretches_in(old self, course),
        course,
        finished.piles[..index],
        finished,
      )
    }

    @add_any_stretch(pile, finished)
  }
}

// Follows the latest stretch with the first of these turnings that's the pile's and comes after
// it, if it needs one.
pub fn Stretches.turn(edit self, pile_name: Str, turnings: [Turning]) {
  claim is_after_turnings(self, old self, pile_name, turnings)

  stretch = @unturned else return
  turning = turnings.first_where(
    turning => turning.pile == pile_name
      and not turning.is_backdated_before(stretch.to)
      and not turning.is_extra
  ) else return
  @turned.push(TurnedStretch { stretch, turned_at: turning.at })
  @unturned = none
}

fn Progress.add_any_stretch(edit self, pile: Pile, finished: Finished) {
  streak = pile.streak else return
  if streak.credit < finished.terms.required { return }
  edit stretches = @by_course.get_or_insert(course_of(pile, finished.terms), Stretches {})
  if stretches.unturned is none and stretches.turned.size < finished.terms.turns {
    stretches.unturned = Stretch {
      from: streak.since,
      to: finished.slot.end,
      credit: streak.credit,
    }
  }
}

pub spec fn stretches_in(progress: Progress, course: Course) -> Stretches {
  progress.by_course.get(course) else Stretches {}
}

// Says whether `after` is what one more slot makes of the progress `before`.
pub spec fn has_added(after: Progress, before: Progress, finished: Finished) -> Bool {
  every course: Course {
    is_after_slot(stretches_in(after, course), stretches_in(before, course), course, finished)
  }
}

spec fn is_after_slot(
  after: Stretches,
  before: Stretches,
  course: Course,
  finished: Finished,
) -> Bool {
  // Only the pile's own turning follows a stretch, and several count as one.
  first = first_after(before.unturned, course.pile, finished.turnings)
  is_turned = first is not none
  turned = if before.unturned is some(stretch) and first is some(turning) {
    before.turned + [TurnedStretch { stretch, turned_at: turning.at }]
  } else {
    before.turned
  }

  // Nothing finished is forgotten, and more heat adds nothing until then.
  after.turned == turned
    and if before.unturned is not none and not is_turned {
      after.unturned == before.unturned
    } else {
      is_any_new_stretch(after, course, finished.piles, finished)
    }
}

// A turning that was entered late follows only a stretch that had ended by its time.
spec fn first_after(unturned: Stretch?, pile_name: Str, turnings: [Turning]) -> Turning? {
  stretch = try unturned
  turnings.first_where(turning => {
    turning.pile == pile_name
      and (turning.entered_at is none or stretch.to <= turning.at)
      and not turning.is_extra
  })
}

spec fn is_after_turnings(
  after: Stretches,
  before: Stretches,
  pile_name: Str,
  turnings: [Turning],
) -> Bool {
  if before.unturned is some(stretch) and first_after(stretch, pile_name, turnings) is some(first) {
    after.unturned is none
      and after.turned == before.turned + [TurnedStretch { stretch, turned_at: first.at }]
  } else {
    after == before
  }
}

spec fn is_after_heat(
  after: Stretches,
  before: Stretches,
  course: Course,
  piles: [Pile],
  finished: Finished,
) -> Bool {
  after.turned == before.turned
    and if before.unturned is not none {
      after.unturned == before.unturned
    } else {
      is_any_new_stretch(after, course, piles, finished)
    }
}

// Says whether a stretch has been finished just if one's needed and the pile's streak has the
// hours.
spec fn is_any_new_stretch(
  after: Stretches,
  course: Course,
  piles: [Pile],
  finished: Finished,
) -> Bool {
  is_needed = after.turned.size < course.terms.turns
  match after.unturned {
    some(stretch) => is_needed and stretch.to == finished.slot.end and any pile in piles {
      has_the_hours(pile, course, finished.terms)
        and pile.streak is some(streak)
        and stretch.from == streak.since
        and stretch.credit == streak.credit
    }
    none => not is_needed or every pile in piles { not has_the_hours(pile, course, finished.terms) }
  }
}

spec fn has_the_hours(pile: Pile, course: Course, terms: Terms) -> Bool {
  course_of(pile, terms) == course and pile.credit() >= terms.required
}
