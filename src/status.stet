// Says how far each pile has come, as of the record's last finished slot.
import printf
import ./certificates { is_certified }
import ./pile { Pile }
import ./record { History }
import ./terms { Terms, hours_text }

pub fn lines(history: History) -> List<Text> {
  last = history.last_slot else return []
  piles = last.piles.map(pile => {
    "{printf.replace_control_chars(pile.name)}: {standing(pile, last.terms, history)}"
  })

  ["as of {last.slot.end}"] + piles
}

fn standing(pile: Pile, terms: Terms, history: History) -> Text {
  if is_certified(pile, terms, history.certificates) { return "certified" }
  credit = pile.credit_after(history.turnings)
  "stretch 1 of 1, {hours_text(credit)} of {hours_text(terms.required)} h"
}
