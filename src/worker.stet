// Polls every probe in each slot and records the results, until it's canceled.
import io
import queue
import system
import tasks
import web
import ./boot { BootId }
import ./certifier { Certifier }
import ./layout { Address, Layout }
import ./output
import ./pile { Probe, Reading }
import ./record { Entry, History, SlotEntry, Start, Writer }
import ./terms { Terms, hours_text }
import ./thermometer { Answer, Pacing }
import ./vigil { Lapse, Vigil }
import ./yard { Finished, Stop, Yard }

pub data Job { layout: Layout, terms: Terms, pacing: Pacing, boot: BootId? }

// Why a probe gave no reading in the last round, by its pile's index and its own.
type Failures = Map<(Size, Size), Text>

// Saving has a task of its own, so that a slow disk takes no time from the probes.
pub fn run(job: Job, writer: Writer, history: History) {
  // The start is saved first. Otherwise a crash would leave the last stop as the last line, and
  // the next run would resume from it without the readings that this one has seen.
  claim before watch(_, _, _) { Writer.append returned _ }

  // A write to a standard stream can block every task, for as long as its reader likes.
  claim never uses Log except [io.open_appender, web.send]
  claim never uses Stdout

  writer.append([:start(Start { at: Clock.now() })])
  queue.Queue<Entry>.new(system.no_limit).with_handle(unsaved => {
    _ = tasks.all(
      () => {
        watch(job, history, entry => {
          if not queue.try_put(unsaved, entry) { panic("the queue is open, and has no limit") }
        })

        queue.close(unsaved)
      },

      // After a cancel, this still saves all that's queued.
      () => tasks.uncanceled(forever, () => {
        while queue.pop_many(unsaved, system.no_limit) is :ok(entries) {
          save_and_announce(writer, entries)
        }
      }),
    )
  })
}

fn watch(job: Job, history: History, save: fn(Entry)) {
  var vigil = Vigil.new()
  var now = vigil.look().0
  var (certifier, finished) = Certifier.start(job.terms, job.layout.piles, history, now, job.boot)
  if history.stop is some(stop) { log_any_reboot(stop, job.boot) }
  if history.has_entries { log_streaks(certifier.yard) }
  var failures = Failures()

  // A round lasts until the slot's end, a lapse or a stop, which cancels the tries under way.
  loop {
    if finished is some(entry) {
      log_missing(entry.finished, failures)
      save(:slot(entry))
    }

    if tasks.is_canceled() { break }
    slot = certifier.yard.slot
    unheard =
      job.layout.addresses.filter(address => probe_at(certifier.yard, address).reading is none)
    (_, answers) =
      tasks.race(() => vigil.wait_until(slot.end), () => poll_until_canceled(unheard, job.pacing))

    (round_end, lapse) = vigil.look()
    now = round_end
    failures.clear()
    for index, address in unheard {
      match answers[index] {
        :reading(reading) => {
          // It was asked for in this slot, even if a small step back of the clock dates it earlier.
          at = max(reading.at, slot.start)
          certifier.accept(address.pile_index, address.probe_index, Reading { ..reading, at })
        }
        :no_reading(why) => failures[(address.pile_index, address.probe_index)] = why
      }
    }

    finished = certifier.move_on(now, lapse)
    if lapse is some(kind) { log_lapse(kind, certifier.yard) }
  }

  save(:stop(certifier.stop(now, job.boot)))
}

fn log_any_reboot(stop: Stop, boot: BootId?) {
  if boot is none or stop.boot is none {
    output.log("can't tell if the machine has restarted since the stop, so every pile starts again")
  } else if boot != stop.boot {
    output.log("the machine has restarted since the stop, so every pile starts again")
  }
}

fn log_lapse(lapse: Lapse, yard: Yard) {
  match lapse {
    :absence =>
      output.log("the worker was paused or the clock was set forward, and that earns no credit")
    :clock_set_back => output.log("the clock was set back, so every pile starts again")
  }

  log_streaks(yard)
}

fn probe_at(yard: Yard, address: Address) -> read Probe {
  yard.piles[address.pile_index].probes[address.probe_index]
}

fn log_streaks(yard: Yard) {
  for pile in yard.piles {
    output.log("pile {pile.name}: goes on with {hours_text(pile.credit())} h of credit")
  }
}

fn save_and_announce(writer: Writer, entries: [Entry]) {
  // Nobody is told of a certificate that isn't safely on the disk.
  claim before announce(_) { Writer.append(_, entries) returned _ }

  writer.append(entries)
  for entry in entries {
    if entry is :slot(slot) { announce(slot) }
  }
}

fn announce(slot: SlotEntry) {
  minimum = slot.finished.terms.minimum
  for pile in slot.finished.piles {
    for probe in pile.probes {
      if probe.reading is some(reading) and not probe.is_hot(minimum) {
        output.log("pile {pile.name}: {probe.name} is cold, at {reading.celsius} C")
      }
    }
  }

  for certificate in slot.certificates { output.print(certificate.summary()) }
}

// Each probe has a task of its own, with no limit on how many run, so none waits for another.
fn poll_until_canceled(addresses: [Address], pacing: Pacing) -> List<Answer> {
  answers = tasks.map(addresses, address => thermometer.poll(address.url, pacing))
  _ = tasks.sleep(forever)
  answers
}

// A probe has no failure if its answer was late, or if it was last asked before a restart.
fn log_missing(finished: Finished, failures: Failures) {
  for pile_index, pile in finished.piles {
    for probe_index, probe in pile.probes {
      if probe.reading is none {
        why = failures.get((pile_index, probe_index)) else "no answer in time"
        output.log("pile {pile.name}: no reading from {probe.name}: {system.unquoted_line(why)}")
      }
    }
  }
}
