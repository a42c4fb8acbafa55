// Puts the polling's reports through the certifier, to find what's to be saved and then announced.
import ./certificates { is_certified }
import ./certifier { Certifier }
import ./messages
import ./polling { Report, Round }
import ./record { Entry, SlotEntry }
import ./turning { Turning }
import ./yard { Finished }

// What some reports lead to, besides entries. Nothing is logged until those are saved.
pub data Outcome { certifier: Certifier, log: List<LogLine> = [] }

// `recorded` has the turnings that have been added to the record since the last call.
pub fn decide(
  certifier: Certifier,
  reports: [Report],
  recorded: [Turning],
  saved_at: Moment,
) -> (List<Entry>, Outcome) {
  var outcome = Outcome { certifier: copy certifier }, entries = List<Entry>()
  outcome.certifier.add_turnings(recorded)
  for report in reports {
    match report {
      :round(round) => if outcome.add_round(round, saved_at) is some(entry) {
        entries.push(:slot(entry))
      }
      :stop(now) => entries.push(:stop(outcome.certifier.stop(now)))
    }
  }

  (entries, outcome)
}

fn Outcome.add_round(edit self, round: Round, saved_at: Moment) -> SlotEntry? {
  for (address, reading) in round.readings {
    @certifier.accept(address.pile_index, address.probe_index, reading)
  }

  entry = @certifier.move_on(round.end.clock, round.lapse(), saved_at)
  if round.gap is not none { @log_streaks() }
  if entry is some(closed) { @log_ready_piles(closed.finished) }
  entry
}

fn Outcome.log_streaks(edit self) {
  for pile in @certifier.yard.piles {
    @log.push(messages.goes_on(pile, pile.credit_after(@certifier.turnings)))
  }
}

fn Outcome.log_ready_piles(edit self, finished: Finished) {
  terms = finished.terms
  for pile in finished.piles {
    stretches = @certifier.progress.of(pile, terms)
    if stretches.unturned?.to == finished.slot.end
        and not is_certified(pile, terms, @certifier.held) {
      @log.push(messages.ready_to_turn(pile, stretches.turned.size + 1, terms))
    }
  }
}
