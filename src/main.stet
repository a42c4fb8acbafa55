// The command line and the signals.
import cli
import client
import io
import settings
import sockets
import tls
import ./layout { Layout, Listing }
import ./terms { Celsius, SlotLength, Terms }
import ./thermometer { Pacing }
import ./worker

// How long a stop may take before the program is ended without saving.
const grace = 5s

// Polls compost thermometers, and certifies the piles that stay hot for long enough.
type Command =
  | run(Run)  // poll the probes until stopped

Command is cli.Cli

data Run {
  piles: cli.File,    // a JSON file with each pile's probes and their URLs
  minimum: Celsius,   // the lowest reading that counts as hot
  hours: Hours,       // how long a pile has to stay hot
  slot: SlotLength,   // every probe has to report once in this time, such as 10m
  timeout: Timeout?,  // the limit for one try (default: a fifth of the slot, at most 10s)
}

Run is cli.Cli {
  piles as "--piles FILE"
  minimum as "--minimum CELSIUS"
  hours as "--hours HOURS"
  slot as "--slot DURATION"
  timeout as "--timeout DURATION"
}

type Hours = Decimal(4) where it > 0, "must be above 0"
type Timeout = Duration where it > 0s, "must be above 0"

fn Run.terms(self) -> Terms {
  required = 1h / 10_000 * @hours.units
  Terms { minimum: @minimum, required, slot_length: @slot }
}

fn load_layout() -> Layout {
  Layout.of(settings.load(() => {
    :run(options) = cli.given<Command>()
    settings.read_json<Listing>(options.piles.path())
  }))
}

fn run(options: Run) -> u8 {
  layout = load_layout() catch e { return io.report(2, "windrow: {e}") }
  pacing = Pacing.new(options.slot, options.timeout)
  with Tls = tls.Off {}, Http = client.new_pool(quiet: true) {
    _ = sockets.until_signal([:int, :term, :hup], grace, () => {
      worker.run(layout, options.terms(), pacing)
    })
  }

  0
}

fn main() -> u8 {
  command = cli.read<Command>("windrow") catch e { return cli.report(e) }
  match command {
    :run(options) => run(options)
  }
}
