// Decides which piles have earned a certificate.
import json { Json }
import printf
import time
import ./pile { Pile, has_probes }
import ./progress { Progress, Stretch, Stretches, TurnedStretch }
import ./terms { Terms, hours_text, seconds_text }
import ./yard { Finished }

// Says that a pile was hot from `from` to `to`, and that the worker watched `credit` of that time.
// With turns, that's its last stretch, and `earlier` has the others.
pub data Certificate {
  pile: Text,
  probes: List<Text>,
  terms: Terms,
  from: Moment,
  to: Moment,
  credit: time.Seconds,
  earlier: List<TurnedStretch> = [],
}

pub Certificate is Json { omits_defaults = true }

pub fn Certificate.stretches(self) -> Stretches {
  Stretches { turned: @earlier, unturned: Stretch { from: @from, to: @to, credit: @credit } }
}

// Says whether the certificate is for this pile, with just these probes, under these terms.
pub spec fn is_for(certificate: Certificate, pile: Pile, terms: Terms) -> Bool {
  certificate.pile == pile.name
    and has_probes(pile, certificate.probes)
    and certificate.terms == terms
}

// Says whether these are the certificates that are due at the end of a slot.
pub spec fn are_due(
  given: [Certificate],
  finished: Finished,
  held: [Certificate],
  progress: Progress,
) -> Bool {
  // Each states the streak of a pile that has all the hours and turns required, and that didn't
  // have one.
  are_earned = every certificate in given {
    certificate.to == finished.slot.end
      and certificate.credit >= finished.terms.required
      and certificate.earlier.size == finished.terms.turns
      and any pile in finished.piles {
        is_for(certificate, pile, finished.terms)
          and pile.streak is some(streak)
          and certificate.from == streak.since
          and certificate.credit == streak.credit
          and certificate.earlier == progress.of(pile, finished.terms).turned
          and every earlier in held { not is_for(earlier, pile, finished.terms) }
      }
  }

  // No pile that has the hours and the turns is kept waiting.
  are_all_there = every pile in finished.piles {
    if pile.credit() >= finished.terms.required
        and progress.of(pile, finished.terms).turned.size == finished.terms.turns {
      (any earlier in held { is_for(earlier, pile, finished.terms) })
        or any certificate in given { is_for(certificate, pile, finished.terms) }
    }
  }

  are_earned and are_all_there
}

// Returns the certificates that are due at the end of a slot, given the ones that are `held`.
pub fn due(finished: Finished, held: [Certificate], progress: Progress) -> List<Certificate> {
  claim are_due(result, finished, held, progress)

  finished.piles.filter_map(pile => earned_by(pile, finished, held, progress))
}

fn earned_by(
  pile: Pile,
  finished: Finished,
  held: [Certificate],
  progress: Progress,
) -> Certificate? {
  streak = try pile.streak
  terms = finished.terms
  if streak.credit < terms.required or is_certified(pile, terms, held) { return none }
  earlier = progress.of(pile, terms).turned
  if earlier.size != terms.turns { return none }
  Certificate {
    pile: pile.name,
    probes: pile.probe_names(),
    terms,
    from: streak.since,
    to: finished.slot.end,
    credit: streak.credit,
    earlier,
  }
}

pub fn is_certified(pile: Pile, terms: Terms, held: [Certificate]) -> Bool {
  claim result == any certificate in held { is_for(certificate, pile, terms) }

  certificate_for(pile, terms, held) is not none
}

// A certificate says nothing of other terms or other probes, so under those a pile earns a new one.
pub fn certificate_for(pile: Pile, terms: Terms, held: [Certificate]) -> read Certificate? {
  held.first_where(certificate => {
    certificate.pile == pile.name
      and certificate.terms == terms
      and certificate.probes == pile.probe_names()
  })
}

pub fn Certificate.summary(self) -> Text {
  hours = hours_text(@terms.required)
  minimum = @terms.minimum.text().without_trailing_zeros()
  pile = printf.replace_control_chars(@pile)
  seconds = seconds_text(@terms.slot_length)
  probes = printf.replace_control_chars(@probes.join(", "))
  earlier = @earlier
    .map(each => "from {each.stretch.from} to {each.stretch.to}, turned {each.turned_at}, ")
    .join("")
  "{pile} is certified: at least {minimum} C for {hours} h, {earlier}from {@from} to {@to}, "
    + "read every {seconds} s at {probes}"
}
