// The stretches that each pile has finished on the way to a certificate, and the turnings after
// them.
//
// This isn't saved. It's worked out from the slots, so a stretch lasts just as long as they do.
import json { Json }
import time
import ./pile { Pile }
import ./terms { Terms }
import ./turning { Turning }
import ./yard { Finished }

// A streak, as it stood at the end of the slot in which it reached the hours.
pub data Stretch is Json { from: Moment, to: Moment, credit: time.Seconds }

// A stretch, and the first turning after it.
pub data TurnedStretch is Json { stretch: Stretch, turned_at: Moment }

// A pile's finished stretches. Its last one is never here, since that's a certificate.
pub data Stretches { turned: List<TurnedStretch> = [], unturned: Stretch? = none }

// What has to be the same for stretches to add up.
pub data Course { pile: Text, probes: List<Text>, terms: Terms }

pub type Progress { pub readonly by_course: Map<Course, Stretches> = Map() }

pub fn Progress.new() -> Progress { Progress {} }

pub fn course_of(pile: Pile, terms: Terms) -> Course {
  Course { pile: pile.name, probes: pile.probe_names(), terms }
}

pub fn Progress.of(self, pile: Pile, terms: Terms) -> Stretches {
  @by_course.get(course_of(pile, terms)) else Stretches {}
}

// Takes in the record's next slot.
pub fn Progress.add(edit self, finished: Finished) {
  // A turning counts under any terms, since the pile may go back to them.
  if not finished.turnings.is_empty() {
    for course, edit stretches in @by_course { stretches.turn(course.pile, finished.turnings) }
  }

  if finished.terms.turns == 0 { return }
  for pile in finished.piles { @add_any_stretch(pile, finished) }
}

// Follows the latest stretch with the first of these turnings that's the pile's, if it needs one.
pub fn Stretches.turn(edit self, pile_name: Str, turnings: [Turning]) {
  stretch = @unturned else return
  turning = turnings.first_where(turning => turning.pile == pile_name) else return
  @turned.push(TurnedStretch { stretch, turned_at: turning.at })
  @unturned = none
}

fn Progress.add_any_stretch(edit self, pile: Pile, finished: Finished) {
  streak = pile.streak else return
  if streak.credit < finished.terms.required { return }
  edit stretches = @by_course.get_or_insert(course_of(pile, finished.terms), Stretches {})
  if stretches.unturned is none and stretches.turned.size < finished.terms.turns {
    stretches.unturned = Stretch {
      from: streak.since,
      to: finished.slot.end,
      credit: streak.credit,
    }
  }
}
