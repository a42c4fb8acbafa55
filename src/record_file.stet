// The record's file, which the worker and `turned` both add to.
//
// Each holds the file's lock to add lines, and reads the clock only while it does. So when a slot
// is saved, every turning from before its end is already there.
import io
import ./record { Entry }

// A disk that takes longer than this over one save counts as failed. A sync can't be abandoned, so
// if it's that which hangs, the failure is only reported once it returns.
pub const save_limit = 1m

// `file` stays open, so that no other file can take its identity.
pub type RecordFile { path: Path, pub readonly file: io.File }

// The file that has the record's name is no longer the one that this run has read and added to.
pub data Lost {}

pub Lost is Shown {
  fn text(self) -> LogLine { "it has been moved, removed, replaced or cut short" }
}

pub fn path_in(folder: Path) -> Path { "{folder}/record.jsonl" }

pub fn RecordFile.open(folder: Path) -> RecordFile {
  path = path_in(folder)
  RecordFile { path, file: io.open(path) }
}

// Waits for the lock, which is held until the result is dropped or passed to `add`.
pub fn RecordFile.hold(
  self,
  take since: io.Bookmark? = none,
  wait: Duration = forever,
) -> io.Appender {
  @check_name()  // This comes first, since opening a missing file would create it.
  io.open_appender(@path, since, wait)
}

// Returns once the entries would survive a power cut.
pub fn RecordFile.add(self, take hold: io.Appender, entries: [Entry]) -> io.Bookmark {
  if not entries.is_empty() {
    lines = entries.map(entry => entry.line() + "\n").join("")
    hold.add(if is_torn(hold.file, hold.size) { "\n{lines}" } else { lines })
    hold.sync()
  }

  // A sync can take long enough for the record to be lost meanwhile.
  bookmark = hold.into_bookmark() else fail Lost {}
  @check_name()
  bookmark
}

fn RecordFile.check_name(self) {
  named = io.stat(@path) else fail Lost {}
  if not named.is_same_file(@file.stat()) { fail Lost {} }
}

// Waits for any save that's under way.
pub fn RecordFile.size_between_saves(self) -> Size {
  @file.lock(wait: save_limit, shared: true)
  size = @file.size()
  @file.unlock()
  size
}

// A crash can leave part of a line, which the next save begins by ending.
pub fn is_torn(file: io.File, size: Size) -> Bool {
  size > 0 and file.read_exact(size - 1, 1)?.first() != '\n'
}
