// Asks the probes in each slot, and reports what they said. It decides nothing, and saves nothing.
import tasks
import ./boot { MachineTime }
import ./layout { Address, Layout }
import ./messages
import ./output
import ./pile { Believable }
import ./roll_call { RollCall, Unheard }
import ./thermometer { Answer, Pacing }
import ./vigil { Lapse, Vigil }

// What the task that polls tells the one that saves.
pub type Report = round(Round) | stop(MachineTime)

// What the probes reported until `end`, and any gap that was noticed by then.
pub data Round { readings: List<(Address, Believable)> = [], end: MachineTime, gap: Gap? }

// A break in the watch over the piles, either between two runs or during one.
pub type Gap = restart | lapse(Lapse)

pub fn Round.lapse(self) -> Lapse? {
  if @gap is some(:lapse(lapse)) { lapse } else { none }
}

// Reports `round`, and then each one after it, until it's canceled.
pub fn watch(
  layout: Layout,
  pacing: Pacing,
  take roll_call: RollCall,
  edit vigil: Vigil,
  take round: Round,
  report: fn(Report),
) {
  // A round lasts until the slot's end, a lapse or a stop, which cancels the tries under way.
  loop {
    for missing in roll_call.move_on(round.end.clock, round.lapse()) {
      log_missing(missing, layout)
    }

    report(:round(copy round))
    if tasks.is_canceled() { break }
    (_, answers) = tasks.race(
      () => vigil.wait_until(roll_call.end),
      () => poll_until_canceled(roll_call.unheard, pacing),
    )

    (end, lapse) = vigil.look()
    if lapse is some(kind) { output.log(messages.lapse(kind)) }
    round = Round {
      readings: roll_call.add_answers(answers),
      end,
      gap: lapse.map(kind => Gap.lapse(kind)),
    }
  }

  report(:stop(round.end))
}

// Each probe has a task of its own, with no limit on how many run, so none waits for another.
fn poll_until_canceled(probes: [Unheard], pacing: Pacing) -> List<Answer> {
  answers = tasks.map(probes, probe => thermometer.poll(probe.address.url, pacing))
  _ = tasks.sleep(forever)
  answers
}

fn log_missing(missing: Unheard, layout: Layout) {
  pile = layout.piles[missing.address.pile_index]
  output.log(messages.missing(pile, pile.probes[missing.address.probe_index], missing.failure))
}
