// Says how far each pile has come, as of the record's last finished slot.
import printf
import ./certificates { certificate_for }
import ./history { History }
import ./pile { Pile }
import ./terms { Terms, hours_text }

pub fn lines(history: History) -> List<Text> {
  last = history.last_slot else return []
  piles = last.piles.map(pile => {
    "{printf.replace_control_chars(pile.name)}: {standing(pile, last.terms, history)}"
  })

  ["as of {last.slot.end}"] + piles
}

fn standing(pile: Pile, terms: Terms, history: History) -> Text {
  // A new batch may have taken the name, and only the date can show that.
  if certificate_for(pile, terms, history.certificates) is some(certificate) {
    return "certified on {certificate.last.to}"
  }

  var stretches = history.progress.of(pile, terms)
  stretches.turn(pile.name, history.turnings)
  stretch = "stretch {stretches.turned.size + 1} of {terms.turns + 1}"
  if stretches.unturned is not none { return "{stretch} done, ready to turn" }
  credit = pile.credit_after(history.turnings)
  "{stretch}, {hours_text(credit)} of {hours_text(terms.required)} h"
}
