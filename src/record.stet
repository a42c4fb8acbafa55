// The record: a file with one line of JSON for each event. Lines are only ever added.
import cores
import io
import json { Json }
import tasks
import ./certificates { Certificate }
import ./yard { Finished, Stop }

// A disk that takes longer than this over one save counts as failed. A sync can't be abandoned, so
// if it's that which hangs, the failure is only reported once it returns.
const save_limit = 1m

pub type Entry = start(Start) | slot(SlotEntry) | stop(Stop)

pub Entry is Json {
  tag = :member("type")
  is_saved = true
}

pub data Start { at: Moment }

// Certificates share their slot's line, so that a crash can't save one without the other.
pub data SlotEntry { finished: Finished, certificates: List<Certificate> }

// What a run needs to know of the earlier ones.
pub data History {
  has_entries: Bool = false,
  certificates: List<Certificate> = [],

  // The last line, if that's a stop. After a crash there's none, since a cold reading may be lost.
  stop: Stop? = none,
}

fn file_in(folder: Path) -> Path { "{folder}/record.jsonl" }

// Adds the entries, and returns once they'd survive a power cut. Other tasks run meanwhile.
pub fn append(folder: Path, entries: [Entry]) {
  lines = entries.map(entry => json.encode(entry) + "\n").join("")
  tasks.uncanceled(save_limit, () => {
    cores.without_blocking(() => io.append_lines(file_in(folder), lines))
  })
}

// A crash can leave part of a line. That's reported and skipped, and stays in the file.
pub fn read(folder: Path) -> History {
  var history = History {}, line_number = 0
  io.reader(file_in(folder)).each_line(line => {
    line_number += 1
    history.stop = none
    entry = json.decode_saved<Entry>(line) catch _ {
      Log.line("line {line_number} of the record is damaged, and is skipped")
      return
    }

    history.has_entries = true
    match entry {
      :start(_) => {}
      :slot(slot) => history.certificates.extend(slot.certificates)
      :stop(stop) => history.stop = stop
    }
  })

  history
}
