// The format of the record, which has one line of JSON for each event. Lines are only ever added.
import json { Json }
import ./certificates { Certificate }
import ./stop { Stop }
import ./turning { Turning }
import ./yard { Finished }

pub type Entry = start(Start) | slot(SlotEntry) | stop(Stop) | turning(Turning)

pub Entry is Json {
  tag = :member("type")
  is_saved = true
}

pub data Start { at: Moment }

// Certificates share their slot's line, so that a crash can't save one without the other.
pub data SlotEntry { finished: Finished, certificates: List<Certificate> }

// Returns the entry's line, without the newline.
pub fn Entry.line(self) -> Text { json.encode(self) }

// Returns none if the line is damaged.
pub fn Entry.from_line(line: [u8]) -> Entry? {
  json.decode_saved<Entry>(line) catch _ { return none }
}
