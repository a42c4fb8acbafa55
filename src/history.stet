// Replays the record's lines, to find what they add up to.
import io
import ./certificates { Certificate }
import ./pile { Pile }
import ./progress { Progress }
import ./record { Entry }
import ./record_file { Lost, RecordFile, is_torn }
import ./record_lines { Seen }
import ./stop { Stop }
import ./turning { Turning }
import ./yard { Finished }

// What a run needs to know of the earlier ones.
pub data History {
  has_entries: Bool = false,
  certificates: List<Certificate> = [],
  progress: Progress = Progress.new(),
  last_slot: Finished? = none,
  turnings: List<Turning> = [],  // These haven't fallen in any slot yet.

  // The last line but for turnings, if that's a stop. After a crash there's none, since a cold
  // reading may be lost. It has only the streaks whose slots are all in the record.
  stop: Stop? = none,
}

pub fn History.has_pile(self, name: Str) -> Bool {
  @last_slot is some(last) and last.piles.any(pile => pile.name == name)
}

// Reads the record for a command that only reports on it.
pub fn History.read(folder: Path) -> History {
  replay = Replay.of_unlocked(RecordFile.open(folder))
  replay.report_damage()
  replay.history
}

// What the record's first `size` bytes add up to.
pub type Replay {
  pub readonly history: History = History {},
  pub readonly seen: Seen = Seen.new(),
  size: Size = 0,
  line_count: Int = 0,
  damaged_lines: List<Int> = [],
  latest: Span? = none,
}

pub fn Replay.new() -> Replay { Replay {} }

pub fn Replay.of(file: io.File, size: Size) -> Replay {
  var replay = Replay { size }
  replay.read_on(file.reader(max_bytes: size))
  replay
}

// A line that's being saved looks just like one that a crash cut off. So if the last line is
// damaged, and only then, this waits to see what becomes of it.
pub fn Replay.of_unlocked(record: RecordFile) -> Replay {
  replay = Replay.of(record.file, record.file.size())
  if replay.damaged_lines.last() != replay.line_count { return replay }
  settled = record.size_between_saves()
  if settled == replay.size { replay } else { Replay.of(record.file, settled) }
}

// Reads only finished saves, none of which can be taken back, so that `catch_up` can go on from
// their end.
pub fn Replay.of_finished_saves(record: RecordFile) -> Replay {
  Replay.of(record.file, record.size_between_saves())
}

// Takes in whatever has been saved since this was read.
pub fn Replay.catch_up(edit self, hold: io.Appender) {
  if hold.size < @size { fail Lost {} }
  if hold.size == @size { return }

  // If the last line was cut off, the next save began with the newline that it lacked. That line
  // has been counted, so its newline is skipped, or it would read as a second damaged line.
  from = if is_torn(hold.file, @size) { @size + 1 } else { @size }
  @read_on(hold.file.reader(at: from))
  @size = hold.size
}

pub fn Replay.into_parts(take self) -> (History, Seen) { (take @history, take @seen) }

// Part of a line is skipped, and stays in the file.
fn Replay.read_on(edit self, take reader: io.Reader) {
  reader.each_line(line => {
    @line_count += 1
    match @seen.take_in(line) {
      :new(entry) => @add(entry)
      :repeated => {}
      :damaged(may_hide_a_run) => {
        @damaged_lines.push(@line_count)
        if may_hide_a_run { @history.stop = none }
      }
    }
  })
}

pub fn Replay.report_damage(self) {
  for number in @damaged_lines {
    Log.line("line {number} of the record is damaged, and is skipped")
  }
}

fn Replay.add(edit self, take entry: Entry) {
  @history.has_entries = true
  match take entry {
    :start(_) => @history.stop = none
    :slot(saved) => {
      @history.stop = none
      @history.certificates.extend(saved.certificates)
      span = span_until(saved.finished.slot.start, @latest.take())
      @latest = @history.add_slot(take saved.finished, span)
    }
    :stop(stop) => {
      span = span_until(stop.yard.slot.start, @latest)
      borne_out = stop.yard.without_streaks_before(pile => span.earliest_start_for(pile))
      @history.stop = Stop { ..stop, yard: borne_out }
    }
    :turning(turning) => @history.turnings.push(turning)
  }
}

// Takes in a slot with only the turnings and the streaks that the earlier lines bear out. Returns
// the span that leads up to it, with the slot added.
fn History.add_slot(edit self, take finished: Finished, take span: Span) -> Span {
  fallen = @turnings.filter(turning => has_fallen(turning, finished))
  @turnings.retain(turning => not has_fallen(turning, finished))
  finished.turnings = fallen

  span.to = finished.slot.end
  for edit pile in finished.piles {
    if pile.streak is some(streak)
        and finished.turnings.any(
          turning => turning.pile == pile.name and turning.at >= streak.since
        ) {
      span.turned_until[pile.name] = span.to
    }

    pile.drop_streak_before(span.earliest_start_for(pile))
  }

  @progress.add(finished)
  @last_slot = finished
  span
}

// The slot's own list tells of a turning that fell in it although it's dated later.
fn has_fallen(turning: Turning, finished: Finished) -> Bool {
  turning.at < finished.slot.end or finished.turnings.has(turning)
}

// Some slots that run back to back, which are all that a streak can rest on.
data Span {
  from: Moment,
  to: Moment,

  // A worker from before there were turnings carries a streak on past one. For each pile that it
  // has done that to, this has the end of the turning's slot, before which no streak can begin.
  turned_until: Map<Text, Moment> = Map(),
}

// Returns the span that reaches `moment` without a gap, which may be empty.
fn span_until(moment: Moment, take latest: Span?) -> Span {
  if take latest is some(span) and span.to == moment {
    span
  } else {
    Span { from: moment, to: moment }
  }
}

fn Span.earliest_start_for(self, pile: Pile) -> Moment { @turned_until.get(pile.name) else @from }
