// A plain reading of SPEC.md, NOTES.md and the tickets for turnings, which shares no code with the
// program.

// What happens to the worker partway through a slot. Two cases do nothing, so that streaks grow.
pub table Upset  | is_stop: Bool | length: Length? {
  calm           | false         | none
  still_calm     | false         | none
  short_stop     | true          | :within_slot
  short_pause    | false         | :within_slot
  stop_past_end  | true          | :into_next_slot
  pause_past_end | false         | :into_next_slot
  long_stop      | true          | :past_next_slot
  long_pause     | false         | :past_next_slot
  crash          | false         | none
  reboot         | true          | none
}

// After these, the worker begins a new slot as soon as it's back, however soon that is.
pub fn Upset.ends_slot(self) -> Bool { self is :crash | :reboot }

pub type Length = within_slot | into_next_slot | past_next_slot

// One slot as one pile went through it. `turned_at` is the time of a turning that was recorded
// during it, which is before its start if that was entered late.
pub data PlayedSlot { start: Moment, is_hot: Bool, upset: Upset, turned_at: Moment? = none }

// Returns the times that the pile's certificate gives, or as many as it has so far: a stretch's
// start and end, the first turning after it, the next stretch's start and end, and so on.
pub fn milestones(
  slots: [PlayedSlot],
  needed: Int,
  slot_length: Duration,
  turns: Int,
) -> List<Moment> {
  var times = List<Moment>(), next = 0
  while first_stretch(slots, needed, slot_length, next) is some((from, to)) {
    times.extend([from, to])
    if times.size == 3 * turns + 2 { break }
    next = slots.find_where(slot => slot.turned_at is some(at) and at >= to) else break
    times.push(slots[next].turned_at else panic("that's what was found"))
  }

  times
}

// Returns the start and the end of the first stretch that has `needed` slots' worth of credit, and
// doesn't end before the slot at `earliest`.
pub fn first_stretch(
  slots: [PlayedSlot],
  needed: Int,
  slot_length: Duration,
  earliest: Int = 0,
) -> (Moment, Moment)? {
  for last in earliest..slots.size {
    earning = streak_after(slots[..last + 1])
    if earning.size >= needed { return (earning[0], slots[last].start + slot_length) }
  }

  none
}

// Returns the start of each slot that has earned credit in the streak that these slots leave.
fn streak_after(slots: [PlayedSlot]) -> List<Moment> {
  var earning = List<Moment>()
  for index, slot in slots {
    if slots.get(index - 1)?.upset.length == :past_next_slot { earning.clear() }
    began = earning.first() else slot.start
    is_turned = slot.turned_at is some(at) and began <= at
    if not slot.is_hot or slot.upset.ends_slot() or is_turned {
      earning.clear()
    } else if is_watched(slots, index) {
      earning.push(slot.start)
    }
  }

  earning
}

// Says whether a turning at this time would lie inside one of the stretches among the milestones.
pub fn is_in_stretch(at: Moment, times: [Moment]) -> Bool {
  times.chunks(3).any(stretch => stretch[0] <= at < stretch[1])
}

fn is_watched(slots: [PlayedSlot], index: Int) -> Bool {
  slots[index].upset.length is none and slots.get(index - 1)?.upset.length != :into_next_slot
}

// One slot in the life of a pile that's being turned. Most are plain, so that stretches add up.
pub table Phase       | is_hot: Bool | is_turned: Bool | upset: Upset {
  heating             | true         | false           | :calm
  hot                 | true         | false           | :calm
  still_hot           | true         | false           | :calm
  hotter              | true         | false           | :calm
  hottest             | true         | false           | :calm
  cold                | false        | false           | :calm
  turned              | true         | true            | :calm
  turned_cold         | false        | true            | :calm
  turned_in_stop      | true         | true            | :short_stop
  turned_in_pause     | true         | true            | :pause_past_end
  turned_in_long_stop | true         | true            | :long_stop
  turned_after_crash  | true         | true            | :crash
  stopped             | true         | false           | :stop_past_end
  rebooted            | true         | false           | :reboot
}

// How long before the start of the slot in which it's entered a turning was made, in half slots.
pub type Lateness = Int where 0 <= it <= 9
