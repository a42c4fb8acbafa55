// Decides whether a turning can be entered after the fact, at the time that's given for it.
import ./history { History }
import ./progress { Stretch }
import ./turning { Turning }

pub type UnusableTime = in_future | in_stretch(Stretch)

pub UnusableTime is Shown {
  fn text(self) -> LogLine {
    match self {
      :in_future => "must not be in the future"
      :in_stretch(stretch) =>
        "must not be inside the pile's finished stretch from {stretch.from} to {stretch.to}"
    }
  }
}

// Returns the turning to add to the record, which has to be locked, and to hold just `history`.
pub fn turning_at(at: Moment, pile: Str, now: Moment, history: History) -> Turning {
  claim fails == (at > now or is_in_a_stretch(at, pile, history))
  claim if succeeds {
    result.pile == pile and result.at == at and result.entered_at == now
  }

  // It only gives way to a turning that can follow any stretch that it could.
  claim if succeeds {
    result.is_extra == any other in history.turnings { other.pile == pile and other.at >= at }
  }

  if at > now { fail UnusableTime.in_future }
  if stretch_around(at, pile, history) is some(stretch) { fail UnusableTime.in_stretch(stretch) }
  is_extra = history.turnings.any(other => other.pile == pile and other.at >= at)
  Turning { pile, at, is_extra, entered_at: now }
}

// Any terms count, since the pile may go back to them. A certificate's stretches are looked at too,
// since it outlasts their slots.
fn stretch_around(at: Moment, pile: Str, history: History) -> Stretch? {
  claim (result is not none) == is_in_a_stretch(at, pile, history)

  for course, stretches in history.progress.by_course {
    if course.pile == pile and stretches.around(at) is some(stretch) { return stretch }
  }

  for certificate in history.certificates {
    if certificate.pile == pile and certificate.stretch_around(at) is some(stretch) {
      return stretch
    }
  }

  none
}

spec fn is_in_a_stretch(at: Moment, pile: Str, history: History) -> Bool {
  is_in_progress = any course, stretches in history.progress.by_course {
    course.pile == pile
      and ((stretches.unturned is some(latest) and latest.from <= at < latest.to)
        or any each in stretches.turned { each.stretch.from <= at < each.stretch.to })
  }

  is_in_certificate = any certificate in history.certificates {
    last = certificate.last
    certificate.pile == pile
      and (last.from <= at < last.to
        or any each in certificate.earlier { each.stretch.from <= at < each.stretch.to })
  }

  is_in_progress or is_in_certificate
}
