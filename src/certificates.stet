// Decides which piles have earned a certificate.
import json { Json }
import time
import ./pile { Pile }
import ./terms { Terms, hours_text }
import ./yard { Finished }

// Says that a pile was hot from `from` to `to`, and that the worker watched `credit` of that time.
pub data Certificate is Json {
  pile: Text,
  probes: List<Text>,
  terms: Terms,
  from: Moment,
  to: Moment,
  credit: time.Seconds,
}

// Returns the certificates that are due at the end of a slot, given the ones that are `held`.
pub fn due(finished: Finished, held: [Certificate]) -> List<Certificate> {
  // Each is for a pile whose streak has all the hours required, and that didn't have one.
  claim every certificate in result {
    certificate.terms == finished.terms
      and certificate.to == finished.slot.end
      and certificate.credit >= finished.terms.required
      and any pile in finished.piles {
        pile.name == certificate.pile
          and pile.credit() == certificate.credit
          and not is_certified(pile, finished.terms, held)
      }
  }

  // No pile that has the hours is kept waiting.
  claim every pile in finished.piles {
    if pile.credit() >= finished.terms.required and not is_certified(pile, finished.terms, held) {
      any certificate in result { certificate.pile == pile.name }
    }
  }

  finished.piles.filter_map(pile => earned_by(pile, finished, held))
}

fn earned_by(pile: Pile, finished: Finished, held: [Certificate]) -> Certificate? {
  streak = try pile.streak
  terms = finished.terms
  if streak.credit < terms.required or is_certified(pile, terms, held) { return none }
  Certificate {
    pile: pile.name,
    probes: pile.probe_names(),
    terms,
    from: streak.since,
    to: finished.slot.end,
    credit: streak.credit,
  }
}

// A certificate says nothing of other terms or other probes, so under those a pile earns a new one.
fn is_certified(pile: Pile, terms: Terms, held: [Certificate]) -> Bool {
  held.any(certificate => {
    certificate.pile == pile.name
      and certificate.terms == terms
      and certificate.probes == pile.probe_names()
  })
}

pub fn Certificate.summary(self) -> Text {
  hours = hours_text(@terms.required)
  minimum = @terms.minimum.text().without_trailing_zeros()
  "{@pile} is certified: at least {minimum} C for {hours} h, from {@from} to {@to}"
}
