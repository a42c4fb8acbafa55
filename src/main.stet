// The command line and the signals.
import cli
import client
import io
import printf
import settings
import sockets
import system
import time
import tls
import unix
import web
import ./boot
import ./history { History, Replay }
import ./late_entry { UnusableTime }
import ./layout { Layout, Listing }
import ./open_files
import ./output { Outbox }
import ./record_writer { Writer }
import ./status
import ./terms { Celsius, Hours, SlotLength, Terms, TurnCount, hours_unit, max_celsius }
import ./thermometer { Pacing }
import ./turned
import ./worker { Job }

// How long a stop may take before the program is ended without saving.
const grace = 10s

// The usual exit codes for these. Nobody asked for either, so neither is a success.
const lost_output: u8 = 101
const closed_output: u8 = 141

// Polls compost thermometers, and certifies the piles that stay hot for long enough.
type Command =
  | run(Run)           // poll the probes until stopped
  | turned(Turned)     // record that a pile is being turned now, or was earlier
  | certified(Report)  // list the certificates in a record
  | status(Report)     // show how far each pile has come

Command is cli.Cli

data Run {
  record: cli.File,      // the folder to keep the record in
  piles: cli.File,       // a JSON file with each pile's probes and their URLs
  minimum: Minimum,      // the lowest reading that counts as hot, at most 100
  hours: RequiredHours,  // how long a pile has to stay hot
  slot: SlotLength,      // every probe has to report once in this time, such as 10m
  turns: TurnCount = 0,  // how often a pile has to be turned, and stay hot for the hours again
  timeout: Timeout?,     // the limit for one try (default: a fifth of the slot, at most 10s)
}

Run is cli.Cli {
  record as "--record FOLDER"
  piles as "--piles FILE"
  minimum as "--minimum CELSIUS"
  hours as "--hours HOURS"
  slot as "--slot DURATION"
  turns as "--turns N"
  timeout as "--timeout DURATION"
}

data Turned {
  record: cli.File,  // the folder that has the record
  pile: Text,        // the pile's name
  at: Text?,         // when it was turned, such as 2026-11-02T08:35:00Z (default: now)
}

Turned is cli.Cli {
  record as "--record FOLDER"
  pile as "--pile NAME"
  at as "--at TIME"
}

data Report {
  record: cli.File,  // the folder that has the record
}

Report is cli.Cli { record as "--record FOLDER" }

type Minimum = Celsius where it <= max_celsius, "must be at most 100, in degrees Celsius"
type RequiredHours = Hours where it > 0, "must be above 0"
type Timeout = Duration where it > 0s, "must be above 0"

fn Run.terms(self) -> Terms {
  required = hours_unit * @hours.units
  Terms { minimum: @minimum, required, slot_length: @slot, turns: @turns }
}

fn load_layout() -> Layout {
  layout = Layout.of(settings.load(() => {
    :run(options) = cli.given<Command>() else panic("only `run` has piles")
    settings.read_json<Listing>(options.piles.path())
  }))

  open_files.check_limit(layout.addresses)
  layout
}

fn run(options: Run) -> u8 {
  // One slot is never enough for a certificate, and a believable reading can meet the minimum.
  claim before worker.run(job, _, _) {
    job.terms.slot_length < job.terms.required and job.terms.minimum <= 100
  }

  terms = options.terms()
  if terms.slot_length >= terms.required {
    return cli.report(cli.invalid("windrow", "--slot: must be shorter than the hours required"))
  }

  layout = load_layout() catch e { return io.report(2, "windrow: {e}") }
  folder = options.record.path()
  io.make_folders(folder)
  _lock = io.lock("{folder}/", 0s) catch io.Error { reason: :busy, .. } {
    return io.report(1, "windrow: another worker is using {options.record}")
  }

  pacing = Pacing.new(options.slot, options.timeout)
  with Tls = tls.Off {}, Http = client.new_pool(quiet: true), Outbox = output.Backlog.new() {
    match output.written_during(() => work_until_signal(folder, layout, terms, pacing)) {
      :printed => 0
      :lost => lost_output
      :closed => closed_output
    }
  }
}

// A write to a standard stream can block every task, for as long as its reader likes. So neither
// standard output nor the log is listed here, and whatever is logged, even by a library, is queued.
fn work_until_signal(folder: Path, layout: Layout, terms: Terms, pacing: Pacing)
    uses files, tasks, Clock, Http.send, Log.implement, Outbox, Process, Random, Signals.catch,
      Signals.received, Signals.release, Stdin, Timer, record_writer.ReadSoFar {
  // The list doesn't see into the providers of its ports, and they don't get the queued log, so
  // these extend it to them. The first two exceptions log to the queue: a long wait for the lock,
  // and damaged lines. The third reaches the HTTP pool, whose log `run` turns off.
  claim never uses Stdout
  claim never uses Log except [io.open_appender, Replay.report_damage, web.send]

  with Log = output.QueuedLog {} {
    (writer, history) = Writer.open(folder)
    job = Job { layout, terms, pacing, boot: boot.current() }

    // A failure that passed through `until_signal` during a stop would exit by the signal, not
    // with 1.
    (failure, _) = sockets.until_signal([:int, :term, :hup], grace, () => {
      worker.run(job, writer, history) catch e { return some(e) }
      none
    })

    if failure is some(e) { fail e }
  }
}

fn record_turning(options: Turned) -> u8 {
  // Nobody is told that a turning is recorded until it's safely on the disk.
  claim before Console.print(_) { io.Appender.sync returned _ }

  var at: Moment? = none
  if options.at is some(text) {
    at = time.parse(text)?.round_down(1ms) else return refuse_time(
      "must be a date and a time that ends in Z or an offset, such as 2026-11-02T09:35:00+01:00"
    )
  }

  folder = options.record.path()
  is_recorded = turned.add_turning(folder, options.pile, at) catch UnusableTime(why) {
    return refuse_time("{why}")
  }

  name = printf.replace_control_chars(options.pile)
  if not is_recorded {
    return io.report(
      2,
      "windrow: {system.unquoted_line(name)} isn't in the record's last finished slot",
    )
  }

  Console.print("{name}: turning recorded")
  0
}

fn refuse_time(why: LogLine) -> u8 { cli.report(cli.invalid("windrow", "--at: {why}")) }

fn list_certified(options: Report) -> u8 {
  for certificate in History.read(options.record.path()).certificates {
    Console.print(certificate.summary())
  }

  0
}

fn show_status(options: Report) -> u8 {
  claim never uses files except [files.read, io.File.lock, io.File.unlock]

  for line in status.lines(History.read(options.record.path())) { Console.print(line) }

  0
}

fn main() -> u8 {
  command = cli.read<Command>("windrow") catch e { return cli.report(e) }
  match command {
    :run(options) => run(options)
    :turned(options) => record_turning(options)
    :certified(options) => list_certified(options)
    :status(options) => show_status(options)
  } catch e {
    io.report(1, "windrow: can't use the record: {e}")
  }
}
