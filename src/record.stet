// The record: a file with one line of JSON for each event. Lines are only ever added.
import cores
import io
import json { Json }
import tasks
import ./certificates { Certificate }
import ./history { History, Replay }
import ./late_entry
import ./record_file { Lost, RecordFile, is_torn, save_limit }
import ./record_lines { Seen }
import ./turning { Turning }
import ./yard { Finished, Stop }

pub type Entry = start(Start) | slot(SlotEntry) | stop(Stop) | turning(Turning)

pub Entry is Json {
  tag = :member("type")
  is_saved = true
}

pub data Start { at: Moment }

// Certificates share their slot's line, so that a crash can't save one without the other.
pub data SlotEntry { finished: Finished, certificates: List<Certificate> }

// Returns the entry's line, without the newline.
pub fn Entry.line(self) -> Text { json.encode(self) }

// The record that a run adds to.
pub type Writer { record: RecordFile }

// Keeps the bookmark, and the lines that have been read, between saves. It's a port because
// `without_blocking` can't edit a capture.
locked port LastSave = Shelf { keep, take_back, keep_seen, take_in }
default LastSave = Shelf {}

type Shelf { bookmark: io.Bookmark? = none, seen: Seen = Seen.new() }

fn Shelf.keep(edit self, take bookmark: io.Bookmark) { @bookmark = bookmark }
fn Shelf.take_back(edit self) -> io.Bookmark? { @bookmark.take() }
fn Shelf.keep_seen(edit self, take seen: Seen) { @seen = seen }
fn Shelf.take_in(edit self, line: [u8]) -> record_lines.Line { @seen.take_in(line) }

// Opens the record for a run, or begins one, and returns what it holds.
pub fn open(folder: Path) -> (Writer, History) {
  hold = io.open_appender(record_file.path_in(folder))
  replay = Replay.of(hold.file, hold.size)
  replay.report_damage()
  (history, seen) = replay.into_parts()
  record = RecordFile.open(folder)
  LastSave.keep(hold.into_bookmark() else fail Lost {})
  LastSave.keep_seen(seen)
  (Writer { record }, history)
}

// Adds the entries that `decide` returns, and returns its result once they'd survive a power cut.
// It's given the time, and the turnings that have been recorded since the last call. Other tasks
// run meanwhile.
pub fn Writer.append<R: Owned>(
  self,
  decide: concurrent fn([Turning], Moment) -> (List<Entry>, R),
) -> (List<Entry>, R) {
  tasks.uncanceled(save_limit, () => cores.without_blocking(() => {
    // The bookmark shows whether every byte that the last save left is still there.
    hold = @record.hold(since: LastSave.take_back())
    recorded = match hold.change {
      :same => []
      :grown(from) => turnings_in(hold.file, from)
      :other => fail Lost {}
    }

    decision = decide(recorded, Clock.now())
    LastSave.keep(@record.add(hold, decision.0))
    decision
  }))
}

// Damage is left for the next start to report.
fn turnings_in(file: io.File, from: Size) -> List<Turning> {
  var turnings = List<Turning>()
  file.reader(at: from).each_line(line => {
    if LastSave.take_in(line) is :new(:turning(turning)) { turnings.push(turning) }
  })

  turnings
}

// Records that the pile was turned at `at`, or else now, and returns true once that would survive a
// power cut. Returns false, and writes nothing, if the pile isn't in the last finished slot.
pub fn add_turning(folder: Path, pile_name: Str, at: Moment?) -> Bool {
  // A log that isn't being read blocks, so damage isn't reported until the record is free again.
  var replay = Replay.new()
  is_recorded = match at {
    none => add_turning_now(folder, pile_name, edit replay)
    some(earlier) => add_late_turning(folder, pile_name, earlier, edit replay)
  } catch e {
    replay.report_damage()
    fail e
  }

  replay.report_damage()
  is_recorded
}

fn add_turning_now(folder: Path, pile_name: Str, edit replay: Replay) -> Bool {
  // Only a wait with no end is logged.
  claim never uses Log except [io.open_appender, io.File.lock]
  claim before io.open_appender(wait: wait) { wait < forever }
  claim before io.File.lock(wait: wait) { wait < forever }

  record = RecordFile.open(folder)

  // A long record takes seconds to read, so it isn't locked yet, or the worker would have to wait.
  replay = Replay.of_unlocked(record)
  if not replay.history.has_pile(pile_name) { return false }

  hold = record.hold(wait: save_limit)
  var turning = Turning { pile: pile_name, at: Clock.now().round_down(1ms) }

  // A clock that was set back can give the same time twice, and this mustn't pass for a repeat.
  while replay.seen.has(Entry.turning(turning).line()) { turning.at += 1ms }
  _ = record.add(hold, [:turning(turning)])
  true
}

// Fails, and writes nothing, if the time can't be used.
fn add_late_turning(folder: Path, pile_name: Str, at: Moment, edit replay: Replay) -> Bool {
  claim before RecordFile.add(_, _, entries) {
    last late_entry.turning_at returned turning and entries == [Entry.turning(turning)]
  }

  // Only a wait with no end is logged.
  claim never uses Log except [io.open_appender, io.File.lock]
  claim before io.open_appender(wait: wait) { wait < forever }
  claim before io.File.lock(wait: wait) { wait < forever }

  record = RecordFile.open(folder)

  replay = Replay.of_finished_saves(record)
  if not replay.history.has_pile(pile_name) { return false }

  // The worker may have finished a stretch around that time meanwhile.
  hold = record.hold(wait: save_limit)
  replay.catch_up(hold)
  turning = late_entry.turning_at(at, pile_name, Clock.now().round_down(1ms), replay.history)
  _ = record.add(hold, [:turning(turning)])
  true
}
