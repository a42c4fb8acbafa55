// The wording of the worker's log.
import system
import ./pile { Pile, Probe }
import ./stop { Doubt }
import ./terms { Celsius, Terms, hours_text }
import ./vigil { Lapse }

pub fn doubted_stop(doubt: Doubt) -> LogLine { "{doubt.reason}, so every pile starts again" }

pub table lapse(kind: Lapse) -> LogLine {
  :absence        => "the worker was paused or the clock was set forward, and that earns no credit"
  :clock_set_back => "the clock was set back, so every pile starts again"
}

pub fn goes_on(pile: Pile, credit: Duration) -> LogLine {
  "pile {pile.name}: goes on with {hours_text(credit)} h of credit"
}

pub fn ready_to_turn(pile: Pile, stretch_number: Int, terms: Terms) -> LogLine {
  "pile {pile.name}: stretch {stretch_number} of {terms.turns + 1} done, ready to turn"
}

pub fn cold(pile: Pile, probe: Probe, celsius: Celsius) -> LogLine {
  "pile {pile.name}: {probe.name} is cold, at {celsius} C"
}

// A probe has no failure if its answer was late, or if it was last asked before a restart.
pub fn missing(pile: Pile, probe: Probe, failure: Text?) -> LogLine {
  why = failure else "no answer in time"
  "pile {pile.name}: no reading from {probe.name}: {system.unquoted_line(why)}"
}
