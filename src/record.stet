// The record: a file with one line of JSON for each event. Lines are only ever added.
import cores
import io
import json { Json }
import tasks
import ./certificates { Certificate }
import ./late_entry
import ./pile { Pile }
import ./progress { Progress }
import ./record_file { Lost, RecordFile, is_torn, save_limit }
import ./record_lines { Seen }
import ./turning { Turning }
import ./yard { Finished, Stop }

pub type Entry = start(Start) | slot(SlotEntry) | stop(Stop) | turning(Turning)

pub Entry is Json {
  tag = :member("type")
  is_saved = true
}

pub data Start { at: Moment }

// Certificates share their slot's line, so that a crash can't save one without the other.
pub data SlotEntry { finished: Finished, certificates: List<Certificate> }

// Returns the entry's line, without the newline.
pub fn Entry.line(self) -> Text { json.encode(self) }

// What a run needs to know of the earlier ones.
pub data History {
  has_entries: Bool = false,
  certificates: List<Certificate> = [],
  progress: Progress = Progress.new(),
  last_slot: Finished? = none,
  turnings: List<Turning> = [],  // These haven't fallen in any slot yet.

  // The last line but for turnings, if that's a stop. After a crash there's none, since a cold
  // reading may be lost. It has only the streaks whose slots are all in the record.
  stop: Stop? = none,
}

fn History.has_pile(self, name: Str) -> Bool {
  @last_slot is some(last) and last.piles.any(pile => pile.name == name)
}

// The record that a run adds to.
pub type Writer { record: RecordFile }

// Keeps the bookmark, and the lines that have been read, between saves. It's a port because
// `without_blocking` can't edit a capture.
locked port LastSave = Shelf { keep, take_back, keep_seen, take_in }
default LastSave = Shelf {}

type Shelf { bookmark: io.Bookmark? = none, seen: Seen = Seen.new() }

fn Shelf.keep(edit self, take bookmark: io.Bookmark) { @bookmark = bookmark }
fn Shelf.take_back(edit self) -> io.Bookmark? { @bookmark.take() }
fn Shelf.keep_seen(edit self, take seen: Seen) { @seen = seen }
fn Shelf.take_in(edit self, line: [u8]) -> record_lines.Line { @seen.take_in(line) }

// Opens the record for a run, or begins one, and returns what it holds.
pub fn open(folder: Path) -> (Writer, History) {
  hold = io.open_appender(record_file.path_in(folder))
  replay = Replay.of(hold.file.reader())
  replay.report_damage()
  Replay { history, seen, .. } = take replay
  record = RecordFile.open(folder)
  LastSave.keep(hold.into_bookmark() else fail Lost {})
  LastSave.keep_seen(seen)
  (Writer { record }, history)
}

// Adds the entries that `decide` returns, and returns its result once they'd survive a power cut.
// It's given the time, and the turnings that have been recorded since the last call. Other tasks
// run meanwhile.
pub fn Writer.append<R: Owned>(
  self,
  decide: concurrent fn([Turning], Moment) -> (List<Entry>, R),
) -> (List<Entry>, R) {
  tasks.uncanceled(save_limit, () => cores.without_blocking(() => {
    // The bookmark shows whether every byte that the last save left is still there.
    hold = @record.hold(since: LastSave.take_back())
    recorded = match hold.change {
      :same => []
      :grown(from) => turnings_in(hold.file, from)
      :other => fail Lost {}
    }

    decision = decide(recorded, Clock.now())
    LastSave.keep(@record.add(hold, decision.0))
    decision
  }))
}

// Damage is left for the next start to report.
fn turnings_in(file: io.File, from: Size) -> List<Turning> {
  var turnings = List<Turning>()
  file.reader(at: from).each_line(line => {
    if LastSave.take_in(line) is :new(:turning(turning)) { turnings.push(turning) }
  })

  turnings
}

// Records that the pile was turned at `at`, or else now, and returns true once that would survive a
// power cut. Returns false, and writes nothing, if the pile isn't in the last finished slot.
pub fn add_turning(folder: Path, pile_name: Str, at: Moment?) -> Bool {
  // A log that isn't being read blocks, so damage isn't reported until the record is free again.
  var replay = Replay {}
  is_recorded = match at {
    none => add_turning_now(folder, pile_name, edit replay)
    some(earlier) => add_late_turning(folder, pile_name, earlier, edit replay)
  } catch e {
    replay.report_damage()
    fail e
  }

  replay.report_damage()
  is_recorded
}

fn add_turning_now(folder: Path, pile_name: Str, edit replay: Replay) -> Bool {
  // Only a wait with no end is logged.
  claim never uses Log except [io.open_appender, io.File.lock]
  claim before io.open_appender(wait: wait) { wait < forever }
  claim before io.File.lock(wait: wait) { wait < forever }

  record = RecordFile.open(folder)

  // A long record takes seconds to read, so it isn't locked yet, or the worker would have to wait.
  replay = Replay.of_unlocked(record)
  if not replay.history.has_pile(pile_name) { return false }

  hold = record.hold(wait: save_limit)
  var turning = Turning { pile: pile_name, at: Clock.now().round_down(1ms) }

  // A clock that was set back can give the same time twice, and this mustn't pass for a repeat.
  while replay.seen.has(Entry.turning(turning).line()) { turning.at += 1ms }
  _ = record.add(hold, [:turning(turning)])
  true
}

// Fails, and writes nothing, if the time can't be used.
fn add_late_turning(folder: Path, pile_name: Str, at: Moment, edit replay: Replay) -> Bool {
  claim before RecordFile.add(_, _, entries) {
    last late_entry.turning_at returned turning and entries == [Entry.turning(turning)]
  }

  // Only a wait with no end is logged.
  claim never uses Log except [io.open_appender, io.File.lock]
  claim before io.open_appender(wait: wait) { wait < forever }
  claim before io.File.lock(wait: wait) { wait < forever }

  record = RecordFile.open(folder)

  // The record is read up to this size without the lock.
  size = record.size_between_saves()
  replay = Replay.of(record.file.reader(max_bytes: size))
  if not replay.history.has_pile(pile_name) { return false }

  // The worker may have finished a stretch around that time meanwhile.
  hold = record.hold(wait: save_limit)
  if hold.size < size { fail Lost {} }
  if hold.size > size {
    replay.read_on(hold.file.reader(at: if is_torn(hold.file, size) { size + 1 } else { size }))
  }

  turning = late_entry.turning_at(at, pile_name, Clock.now().round_down(1ms), replay.history)
  _ = record.add(hold, [:turning(turning)])
  true
}

pub fn read(folder: Path) -> History {
  replay = Replay.of_unlocked(RecordFile.open(folder))
  replay.report_damage()
  replay.history
}

// Some slots that run back to back, which are all that a streak can rest on.
data Span {
  from: Moment,
  to: Moment,

  // A worker from before there were turnings carries a streak on past one. This has the earliest
  // true start for each pile that it has done that to.
  restarts: Map<Text, Moment> = Map(),
}

// Returns the span that reaches `moment` without a gap, which may be empty.
fn span_until(moment: Moment, take latest: Span?) -> Span {
  if take latest is some(span) and span.to == moment {
    span
  } else {
    Span { from: moment, to: moment }
  }
}

fn Span.start_for(self, pile: Pile) -> Moment { @restarts.get(pile.name) else @from }

// What the lines that have been read so far add up to.
data Replay {
  history: History = History {},
  seen: Seen = Seen.new(),
  line_count: Int = 0,
  damaged_lines: List<Int> = [],
  latest: Span? = none,
}

fn Replay.of(take reader: io.Reader) -> Replay {
  var replay = Replay {}
  replay.read_on(reader)
  replay
}

// A line that's being saved looks just like one that a crash cut off. So if the last line is
// damaged, and only then, this waits to see what becomes of it.
fn Replay.of_unlocked(record: RecordFile) -> Replay {
  size = record.file.size()
  replay = Replay.of(record.file.reader(max_bytes: size))
  if replay.damaged_lines.last() != replay.line_count { return replay }
  settled = record.size_between_saves()
  if settled == size { replay } else { Replay.of(record.file.reader(max_bytes: settled)) }
}

// Part of a line is skipped, and stays in the file.
fn Replay.read_on(edit self, take reader: io.Reader) {
  reader.each_line(line => {
    @line_count += 1
    match @seen.take_in(line) {
      :new(entry) => @add(entry)
      :repeated => {}
      :damaged(may_hide_a_run) => {
        @damaged_lines.push(@line_count)
        if may_hide_a_run { @history.stop = none }
      }
    }
  })
}

fn Replay.report_damage(self) {
  for number in @damaged_lines {
    Log.line("line {number} of the record is damaged, and is skipped")
  }
}

fn Replay.add(edit self, take entry: Entry) {
  @history.has_entries = true
  match take entry {
    :start(_) => @history.stop = none
    :slot(saved) => {
      @history.stop = none
      @history.certificates.extend(saved.certificates)
      span = span_until(saved.finished.slot.start, @latest.take())
      @latest = @history.add_slot(take saved.finished, span)
    }
    :stop(stop) => {
      span = span_until(stop.yard.slot.start, @latest)
      @history.stop = stop.without_streaks_before(pile => span.start_for(pile))
    }
    :turning(turning) => @history.turnings.push(turning)
  }
}

// Takes in a slot with only the turnings and the streaks that the earlier lines bear out. Returns
// the span that leads up to it, with the slot added.
fn History.add_slot(edit self, take finished: Finished, take span: Span) -> Span {
  fallen = @turnings.filter(turning => has_fallen(turning, finished))
  @turnings.retain(turning => not has_fallen(turning, finished))
  finished.turnings = fallen

  span.to = finished.slot.end
  for edit pile in finished.piles {
    if pile.streak is some(streak)
        and finished.turnings.any(
          turning => turning.pile == pile.name and turning.at >= streak.since
        ) {
      span.restarts[pile.name] = span.to
    }

    pile.drop_streak_before(span.start_for(pile))
  }

  @progress.add(finished)
  @last_slot = finished
  span
}

// The slot's own list tells of a turning that fell in it although it's dated later.
fn has_fallen(turning: Turning, finished: Finished) -> Bool {
  turning.at < finished.slot.end or finished.turnings.has(turning)
}
