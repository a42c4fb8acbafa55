// When the open slot ends, and which probes have yet to report in it.
//
// The task that polls needs just that much of the yard, and can't wait for the certifier's, which a
// slow save may be holding back. Both go by the same rounds, so they open the same slots.
import ./layout { Address }
import ./pile { Believable, Reading }
import ./terms { Slot, Terms }
import ./thermometer { Answer }
import ./vigil { Lapse }
import ./yard { Yard }

// `failure` is why the probe gave no reading in the last round.
pub data Unheard { address: Address, failure: Text? = none }

pub type RollCall {
  terms: Terms,
  everyone: List<Address>,
  start: Moment,
  pub readonly end: Moment,
  pub readonly unheard: List<Unheard>,
}

// Takes up the yard's open slot, which has readings already if it's from before a stop.
pub fn RollCall.of(yard: Yard, everyone: [Address]) -> RollCall {
  unheard = everyone
    .filter(address => yard.piles[address.pile_index].probes[address.probe_index].reading is none)
    .map(address => Unheard { address })
  RollCall { terms: yard.terms, everyone, start: yard.slot.start, end: yard.slot.end, unheard }
}

// Takes an answer for each of `unheard`, in that order. Returns the readings, late ones included.
pub fn RollCall.add_answers(edit self, answers: [Answer]) -> List<(Address, Believable)> {
  var readings = List<(Address, Believable)>(), unheard = List<Unheard>()
  for index, probe in @unheard {
    address = probe.address
    match answers[index] {
      :reading(answer) => {
        // It was asked for in this slot, even if a small step back of the clock dates it earlier.
        reading: Believable = Reading { ..answer, at: max(answer.at, @start) }
        readings.push((address, reading))
        if reading.at >= @end { unheard.push(Unheard { address }) }
      }
      :no_reading(why) => unheard.push(Unheard { address, failure: why })
    }
  }

  @unheard = unheard
  readings
}

// Catches up with the clock. If that finishes a slot, returns the probes that gave it no reading.
pub fn RollCall.move_on(edit self, now: Moment, lapse: Lapse?) -> List<Unheard> {
  if lapse is some(:clock_set_back) {
    @open(@terms.slot_at(now))
    return []
  }

  if now < @end { return [] }
  missing = replace(edit @unheard, [])
  @open(@terms.next_slot(@end, now) else @terms.slot_at(now))
  missing
}

fn RollCall.open(edit self, slot: Slot) {
  (@start, @end) = (slot.start, slot.end)
  @unheard = @everyone.map(address => Unheard { address })
}
