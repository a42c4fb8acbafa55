// Adds a turning to the record, for the command `turned`.
import io
import ./history { Replay }
import ./late_entry
import ./record { Entry }
import ./record_file { RecordFile, save_limit }
import ./record_lines { Seen }
import ./turning { Turning }

// Records that the pile was turned at `at`, or else now, and returns true once that would survive a
// power cut. It writes nothing, and returns false, if the pile isn't in the last finished slot. It
// writes nothing, and fails, if `at` can't be used.
pub fn add_turning(folder: Path, pile_name: Str, at: Moment?) -> Bool {
  // A log that isn't being read blocks, so damage isn't reported until the record is free again.
  var replay = Replay.new()
  is_recorded = add_without_logging(folder, pile_name, at, edit replay) catch e {
    replay.report_damage()
    fail e
  }

  replay.report_damage()
  is_recorded
}

// A late turning is checked against the pile's stretches, so it has to see every save up to its
// own. A plain one is later than all of them, and needn't.
fn add_without_logging(folder: Path, pile_name: Str, at: Moment?, edit replay: Replay) -> Bool {
  // A late turning is saved only as that check returned it.
  claim before RecordFile.add(_, _, entries) {
    at is none
      or (last late_entry.turning_at returned checked and entries == [Entry.turning(checked)])
  }

  // These two log a long wait for the lock, but only if that has no limit.
  claim never uses Log except [io.open_appender, io.File.lock]
  claim before io.open_appender(wait: wait) { wait < forever }
  claim before io.File.lock(wait: wait) { wait < forever }

  // A long record takes seconds to read, so it isn't held yet, or the worker would have to wait.
  record = RecordFile.open(folder)
  replay = if at is none { Replay.of_unlocked(record) } else { Replay.of_finished_saves(record) }
  if not replay.history.has_pile(pile_name) { return false }

  hold = record.hold(wait: save_limit)
  turning = match at {
    none => plain_turning(pile_name, now(), replay.seen)
    some(earlier) => {
      replay.catch_up(hold)
      late_entry.turning_at(earlier, pile_name, now(), replay.history)
    }
  }

  _ = record.add(hold, [:turning(turning)])
  true
}

fn now() -> Moment { Clock.now().round_down(1ms) }

// A clock that was set back can give the same time twice, and this mustn't pass for a repeat.
fn plain_turning(pile: Str, at: Moment, seen: Seen) -> Turning {
  var turning = Turning { pile, at }
  while seen.has(Entry.turning(turning).line()) { turning.at += 1ms }
  turning
}
