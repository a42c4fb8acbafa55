// Decides which piles have earned a certificate.
import json { Json }
import printf
import time
import ./pile { Pile, has_probes }
import ./progress { Progress, Stretch, TurnedStretch }
import ./terms { Terms, hours_text, seconds_text }
import ./yard { Finished }

// Says that a pile was hot throughout each of its stretches. `earlier` has one for each turn, and
// `last` is the one that earned it.
pub data Certificate {
  pile: Text,
  probes: List<Text>,
  terms: Terms,
  last: Stretch,
  earlier: List<TurnedStretch> = [],
}

// The record's format is from before there were turns, so it spells out the last stretch in the
// certificate itself. `format.Flat` would do the same, but takes twice as long to read.
pub data SavedCertificate {
  pile: Text,
  probes: List<Text>,
  terms: Terms,
  from: Moment,
  to: Moment,
  credit: time.Seconds,
  earlier: List<TurnedStretch> = [],
}

pub SavedCertificate is Json { omits_defaults = true }

pub Certificate is StandIn {
  As = SavedCertificate

  fn stand_in(self) -> SavedCertificate {
    Stretch { from, to, credit } = @last
    SavedCertificate {
      pile: @pile,
      probes: @probes,
      terms: @terms,
      from,
      to,
      credit,
      earlier: @earlier,
    }
  }

  fn from_stand_in(take saved: SavedCertificate) -> Certificate? {
    SavedCertificate { pile, probes, terms, from, to, credit, earlier } = take saved
    Certificate { pile, probes, terms, last: Stretch { from, to, credit }, earlier }
  }
}

// A field that's added to a certificate has to be saved too.
claim every certificate: Certificate {
  Certificate.from_stand_in(certificate.stand_in()) == certificate
}

pub fn Certificate.stretch_around(self, moment: Moment) -> Stretch? {
  if @last.contains(moment) { return @last }
  @earlier.first_where(each => each.stretch.contains(moment))?.stretch
}

// Says whether the certificate is for this pile, with just these probes, under these terms.
pub spec fn is_for(certificate: Certificate, pile: Pile, terms: Terms) -> Bool {
  certificate.pile == pile.name
    and has_probes(pile, certificate.probes)
    and certificate.terms == terms
}

// Says whether these are the certificates that are due at the end of a slot.
pub spec fn are_due(
  given: [Certificate],
  finished: Finished,
  held: [Certificate],
  progress: Progress,
) -> Bool {
  // Each states the streak of a pile that has all the hours and turns required, and that didn't
  // have one.
  are_earned = every certificate in given {
    last = certificate.last
    last.to == finished.slot.end
      and last.credit >= finished.terms.required
      and certificate.earlier.size == finished.terms.turns
      and any pile in finished.piles {
        is_for(certificate, pile, finished.terms)
          and pile.streak is some(streak)
          and last.from == streak.since
          and last.credit == streak.credit
          and certificate.earlier == progress.of(pile, finished.terms).turned
          and every earlier in held { not is_for(earlier, pile, finished.terms) }
      }
  }

  // No pile that has the hours and the turns is kept waiting.
  are_all_there = every pile in finished.piles {
    if pile.credit() >= finished.terms.required
        and progress.of(pile, finished.terms).turned.size == finished.terms.turns {
      (any earlier in held { is_for(earlier, pile, finished.terms) })
        or any certificate in given { is_for(certificate, pile, finished.terms) }
    }
  }

  are_earned and are_all_there
}

// Returns the certificates that are due at the end of a slot, given the ones that are `held`.
pub fn due(finished: Finished, held: [Certificate], progress: Progress) -> List<Certificate> {
  claim are_due(result, finished, held, progress)

  finished.piles.filter_map(pile => earned_by(pile, finished, held, progress))
}

fn earned_by(
  pile: Pile,
  finished: Finished,
  held: [Certificate],
  progress: Progress,
) -> Certificate? {
  streak = try pile.streak
  terms = finished.terms
  if streak.credit < terms.required or is_certified(pile, terms, held) { return none }
  earlier = progress.of(pile, terms).turned
  if earlier.size != terms.turns { return none }
  last = Stretch { from: streak.since, to: finished.slot.end, credit: streak.credit }
  Certificate { pile: pile.name, probes: pile.probe_names(), terms, last: last, earlier }
}

pub fn is_certified(pile: Pile, terms: Terms, held: [Certificate]) -> Bool {
  claim result == any certificate in held { is_for(certificate, pile, terms) }

  certificate_for(pile, terms, held) is not none
}

// A certificate says nothing of other terms or other probes, so under those a pile earns a new one.
pub fn certificate_for(pile: Pile, terms: Terms, held: [Certificate]) -> read Certificate? {
  held.first_where(certificate => {
    certificate.pile == pile.name
      and certificate.terms == terms
      and certificate.probes == pile.probe_names()
  })
}

pub fn Certificate.summary(self) -> Text {
  hours = hours_text(@terms.required)
  minimum = @terms.minimum.text().without_trailing_zeros()
  pile = printf.replace_control_chars(@pile)
  seconds = seconds_text(@terms.slot_length)
  probes = printf.replace_control_chars(@probes.join(", "))
  earlier = @earlier.map(each => "{period_of(each.stretch)}, turned {each.turned_at}, ").join("")
  "{pile} is certified: at least {minimum} C for {hours} h, {earlier}{period_of(@last)}, "
    + "read every {seconds} s at {probes}"
}

fn period_of(stretch: Stretch) -> Text { "from {stretch.from} to {stretch.to}" }
