// A plain reading of SPEC.md and NOTES.md, which shares no code with the program.

// What happens to the worker partway through a slot. Two cases do nothing, so that streaks grow.
pub table Upset  | is_stop: Bool | length: Length? {
  calm           | false         | none
  still_calm     | false         | none
  short_stop     | true          | :within_slot
  short_pause    | false         | :within_slot
  stop_past_end  | true          | :into_next_slot
  pause_past_end | false         | :into_next_slot
  long_stop      | true          | :past_next_slot
  long_pause     | false         | :past_next_slot
  crash          | false         | none
  reboot         | true          | none
}

// After these, the worker begins a new slot as soon as it's back, however soon that is.
pub fn Upset.ends_slot(self) -> Bool { self is :crash | :reboot }

pub type Length = within_slot | into_next_slot | past_next_slot

// One slot as one pile went through it.
pub data PlayedSlot { start: Moment, is_hot: Bool, upset: Upset }

// Returns the start and the end of the first stretch that has `needed` slots' worth of credit.
pub fn first_stretch(slots: [PlayedSlot], needed: Int, slot_length: Duration) -> (Moment, Moment)? {
  for last in 0..slots.size {
    // Looks back from the last slot, for as long as nothing breaks the stretch.
    var watched_count = 0
    for first in reverse 0..=last {
      slot = slots[first]
      if not slot.is_hot or slot.upset.ends_slot() or slot.upset.length == :past_next_slot { break }
      if is_watched(slots, first) { watched_count += 1 }
      if watched_count == needed { return (slot.start, slots[last].start + slot_length) }
    }
  }

  none
}

fn is_watched(slots: [PlayedSlot], index: Int) -> Bool {
  slots[index].upset.length is none and slots.get(index - 1)?.upset.length != :into_next_slot
}
