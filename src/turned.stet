// Adds a turning to the record, for the command `turned`.
import io
import ./history { Replay }
import ./late_entry
import ./record { Entry }
import ./record_file { RecordFile, save_limit }
import ./turning { Turning }

// Records that the pile was turned at `at`, or else now, and returns true once that would survive a
// power cut. Returns false, and writes nothing, if the pile isn't in the last finished slot.
pub fn add_turning(folder: Path, pile_name: Str, at: Moment?) -> Bool {
  // A log that isn't being read blocks, so damage isn't reported until the record is free again.
  var replay = Replay.new()
  is_recorded = match at {
    none => add_turning_now(folder, pile_name, edit replay)
    some(earlier) => add_late_turning(folder, pile_name, earlier, edit replay)
  } catch e {
    replay.report_damage()
    fail e
  }

  replay.report_damage()
  is_recorded
}

fn add_turning_now(folder: Path, pile_name: Str, edit replay: Replay) -> Bool {
  // Only a wait with no end is logged.
  claim never uses Log except [io.open_appender, io.File.lock]
  claim before io.open_appender(wait: wait) { wait < forever }
  claim before io.File.lock(wait: wait) { wait < forever }

  record = RecordFile.open(folder)

  // A long record takes seconds to read, so it isn't locked yet, or the worker would have to wait.
  replay = Replay.of_unlocked(record)
  if not replay.history.has_pile(pile_name) { return false }

  hold = record.hold(wait: save_limit)
  var turning = Turning { pile: pile_name, at: Clock.now().round_down(1ms) }

  // A clock that was set back can give the same time twice, and this mustn't pass for a repeat.
  while replay.seen.has(Entry.turning(turning).line()) { turning.at += 1ms }
  _ = record.add(hold, [:turning(turning)])
  true
}

// Fails, and writes nothing, if the time can't be used.
fn add_late_turning(folder: Path, pile_name: Str, at: Moment, edit replay: Replay) -> Bool {
  claim before RecordFile.add(_, _, entries) {
    last late_entry.turning_at returned turning and entries == [Entry.turning(turning)]
  }

  // Only a wait with no end is logged.
  claim never uses Log except [io.open_appender, io.File.lock]
  claim before io.open_appender(wait: wait) { wait < forever }
  claim before io.File.lock(wait: wait) { wait < forever }

  record = RecordFile.open(folder)

  replay = Replay.of_finished_saves(record)
  if not replay.history.has_pile(pile_name) { return false }

  // The worker may have finished a stretch around that time meanwhile.
  hold = record.hold(wait: save_limit)
  replay.catch_up(hold)
  turning = late_entry.turning_at(at, pile_name, Clock.now().round_down(1ms), replay.history)
  _ = record.add(hold, [:turning(turning)])
  true
}
