// Makes sense of the record's lines, which may be damaged, or repeated by a backup that was joined
// to it.
import xxh
import ./record { Entry }

pub type Line = new(Entry) | repeated | damaged(may_hide_a_run: Bool)

// The lines that have been read. It keeps only their hashes, since a record can have gigabytes.
pub type Seen { hashes: Set<u64> = Set() }

pub fn Seen.new() -> Seen { Seen {} }

pub fn Seen.has(self, line: [u8]) -> Bool { @hashes.has(xxh.xxh64(line)) }

pub fn Seen.take_in(edit self, line: [u8]) -> Line {
  var text = line, decoded = Entry.from_line(line)
  if decoded is none {
    text = line[..@size_without_repeats(line)]
    decoded = Entry.from_line(text)
  }

  is_new = @hashes.add(xxh.xxh64(text))
  match take decoded {
    some(entry) => if is_new { :new(entry) } else { :repeated }

    // Two crashes can leave the same few bytes, so damage is reported even if it's a repeat.
    none => :damaged(is_new and not is_cut_off_turning(text))
  }
}

// What's joined to a record that was cut off runs on from its last line, and may repeat that too.
fn Seen.size_without_repeats(self, line: [u8]) -> Size {
  var size = line.size
  while line[..size].find_last_bytes(`{"type":`) is some(at) and at > 0 {
    joined = line[at..size]
    if not @has(joined) and not line[..at].starts_with(joined) { break }
    size = at
  }

  size
}

// A `turned` that died as it wrote has reported nothing, and hides no run of the worker.
fn is_cut_off_turning(line: [u8]) -> Bool {
  line.starts_with(`{"type":"t`) and not line.ends_with(`Z"}`)
}
