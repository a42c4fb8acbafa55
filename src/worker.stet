// Polls every probe in each slot, until it's canceled.
import clock
import system
import tasks
import ./certificates { Certificate }
import ./layout { Address, Layout }
import ./terms { Terms }
import ./thermometer { Answer, Pacing }
import ./yard { Yard }

pub fn run(layout: Layout, terms: Terms, pacing: Pacing) {
  var yard = Yard.new(terms, layout.piles, Clock.now().round_down(1ms))
  var held = List<Certificate>()
  while not tasks.is_canceled() {
    (_, answers) = tasks.race(
      () => clock.sleep_until(yard.slot.end),
      () => poll_until_canceled(layout.addresses, pacing),
    )

    now = Clock.now().round_down(1ms)
    for index, address in layout.addresses {
      match answers[index] {
        :reading(reading) => yard.accept(address.pile_index, address.probe_index, reading)
        :no_reading(why) => if now >= yard.slot.end { log_missing(yard, address, why) }
      }
    }

    finished = yard.advance(now) else continue
    for certificate in certificates.due(finished, held) {
      Console.print(certificate.summary())
      held.push(certificate)
    }
  }
}

// Each probe has a task of its own, with no limit on how many run, so none waits for another.
fn poll_until_canceled(addresses: [Address], pacing: Pacing) -> List<Answer> {
  answers = tasks.map(addresses, address => thermometer.poll(address.url, pacing))
  _ = tasks.sleep(forever)
  answers
}

fn log_missing(yard: Yard, address: Address, why: Str) {
  pile = yard.piles[address.pile_index]
  probe = pile.probes[address.probe_index]
  Log.line("pile {pile.name}: no reading from {probe.name}: {system.unquoted_line(why)}")
}
