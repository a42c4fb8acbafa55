import ./boot { MachineTime }
import ./certifier { Certifier }
import ./history { History }
import ./pile { Pile }

const noon = Moment.from_seconds(1_800_014_400)
const usual = Terms { minimum: 55, required: 30m, slot_length: 10m }

// From a slot's start, in quarters of a slot.
type Quarters = Int where -1 <= it <= 9

// When each of two probes answers, if it does, and when the round ends.
data Step { answered: [Quarters?; 2], ended: Quarters, lapse: Lapse? }

fn silent_in(pile: Pile) -> List<Size> {
  both: List<Size> = [0, 1]
  both.filter(index => pile.probes[index].reading is none)
}

fn indexes_of(unheard: [Unheard]) -> List<Size> { unheard.map(probe => probe.address.probe_index) }

test "a roll call has the certifier's slot and silent probes, through any answers and lapses" (
  steps: List<Step>,
) {
  everyone =
    List.filled_by(2, index => Address { pile_index: 0, probe_index: index, url: "http://probe/" })
  began = MachineTime { clock: noon, boot: none, uptime: 0s }
  var certifier = Certifier.start(usual, [Pile.new("north", ["head", "tail"])], History {}, began)
  var roll_call = RollCall.of(certifier.yard, everyone)
  for step in steps {
    start = certifier.yard.slot.start
    answers = indexes_of(roll_call.unheard).map(index => match step.answered[index] {
      some(quarters) => Answer.reading(Reading { celsius: 60, at: start + 150s * quarters })
      none => Answer.no_reading("status 503")
    })

    for (address, reading) in roll_call.add_answers(answers) {
      certifier.accept(0, address.probe_index, reading)
    }

    now = start + 150s * step.ended
    closed = certifier.move_on(now, step.lapse, now)
    expect indexes_of(roll_call.move_on(now, step.lapse))
      == if closed is some(entry) { silent_in(entry.finished.piles[0]) } else { [] }

    yard = certifier.yard
    for call in [roll_call, RollCall.of(yard, everyone)] {
      expect (call.start, call.end) == (yard.slot.start, yard.slot.end)
      expect indexes_of(call.unheard) == silent_in(yard.piles[0])
    }
  }
}
