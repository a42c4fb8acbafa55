// The worker's saves. Each first reads the turnings that `turned` has added since the last.
import cores
import io
import tasks
import ./history { History, Replay }
import ./record { Entry }
import ./record_file { Lost, RecordFile, save_limit }
import ./record_lines { Line, Seen }
import ./turning { Turning }

pub type Writer { record: RecordFile }

// What this run has read of the record: a bookmark at its end, and a hash of every line, by which a
// repeat is known. It's a port, and not part of Writer, because `without_blocking` can't edit a
// capture.
locked port ReadSoFar = Memory { keep_bookmark, take_bookmark, keep_seen, take_in }
default ReadSoFar = Memory {}

type Memory { bookmark: io.Bookmark? = none, seen: Seen = Seen.new() }

fn Memory.keep_bookmark(edit self, take bookmark: io.Bookmark) { @bookmark = bookmark }
fn Memory.take_bookmark(edit self) -> io.Bookmark? { @bookmark.take() }
fn Memory.keep_seen(edit self, take seen: Seen) { @seen = seen }
fn Memory.take_in(edit self, line: [u8]) -> Line { @seen.take_in(line) }

// Opens the record for a run, or begins one, and returns what it holds.
pub fn Writer.open(folder: Path) -> (Writer, History) {
  hold = io.open_appender(record_file.path_in(folder))
  replay = Replay.of(hold.file, hold.size)
  replay.report_damage()
  (history, seen) = replay.into_parts()
  record = RecordFile.open(folder)
  ReadSoFar.keep_bookmark(hold.into_bookmark() else fail Lost {})
  ReadSoFar.keep_seen(seen)
  (Writer { record }, history)
}

// Adds the entries that `decide` returns, and returns its result once they'd survive a power cut.
// It's given the time, and the turnings that have been recorded since the last call. Other tasks
// run meanwhile.
pub fn Writer.append<R: Owned>(
  self,
  decide: concurrent fn([Turning], Moment) -> (List<Entry>, R),
) -> (List<Entry>, R) {
  tasks.uncanceled(save_limit, () => cores.without_blocking(() => {
    // The bookmark shows whether every byte that the last save left is still there.
    hold = @record.hold(since: ReadSoFar.take_bookmark())
    recorded = match hold.change {
      :same => []
      :grown(from) => turnings_in(hold.file, from)
      :other => fail Lost {}
    }

    decision = decide(recorded, Clock.now())
    ReadSoFar.keep_bookmark(@record.add(hold, decision.0))
    decision
  }))
}

// Damage is left for the next start to report.
fn turnings_in(file: io.File, from: Size) -> List<Turning> {
  var turnings = List<Turning>()
  file.reader(at: from).each_line(line => {
    if ReadSoFar.take_in(line) is :new(:turning(turning)) { turnings.push(turning) }
  })

  turnings
}
