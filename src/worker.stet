// Runs the worker until it's canceled: one task polls, and another saves and announces the results.
import queue
import system
import tasks
import ./boot { BootId }
import ./certifier { Certifier }
import ./decisions { Outcome, decide }
import ./history { History }
import ./layout { Layout }
import ./messages
import ./output
import ./polling { Report, Round }
import ./record { Entry, SlotEntry, Start }
import ./record_writer { Writer }
import ./roll_call { RollCall }
import ./terms { Terms }
import ./thermometer { Pacing }
import ./vigil { Vigil }

pub data Job { layout: Layout, terms: Terms, pacing: Pacing, boot: BootId? }

// Saving has a task of its own, so that a slow disk takes no time from the probes. That task also
// makes the decisions, with the record locked, so that no turning can slip in before a slot's line.
pub fn run(job: Job, writer: Writer, history: History) {
  // The start is saved first. Otherwise a crash would leave the last stop as the last line, and
  // the next run would resume from it without the readings that this one has seen.
  claim before polling.watch(_, _, _, _, _, _) { Writer.append returned _ }

  // The run is dated by the clock, so the certifier knows which time was spent stopped.
  claim before Certifier.start(_, _, _, started_at) {
    last Vigil.look returned (seen, _) and seen == started_at
  }

  (_, recorded) = writer.append((turnings, at) => ([:start(Start { at })], copy turnings))
  var vigil = Vigil.new(job.boot)
  now = vigil.look().0
  var certifier = Certifier.start(job.terms, job.layout.piles, history, now)
  certifier.add_turnings(recorded)
  if history.stop?.doubt(now) is some(doubt) { output.log(messages.doubted_stop(doubt)) }

  roll_call = RollCall.of(certifier.yard, job.layout.addresses)
  first = Round { end: now, gap: if history.has_entries { :restart } else { none } }

  queue.Queue<Report>.new(system.no_limit).with_handle(unsaved => {
    _ = tasks.all(
      () => {
        polling.watch(job.layout, job.pacing, roll_call, edit vigil, first, report => {
          if not queue.try_put(unsaved, report) { panic("the queue is open, and has no limit") }
        })

        queue.close(unsaved)
      },

      // After a cancel, this still saves all that's queued.
      () => tasks.uncanceled(forever, () => {
        var latest = certifier
        while queue.pop_many(unsaved, system.no_limit) is :ok(reports) {
          latest = save_and_announce(writer, latest, reports)
        }
      }),
    )
  })
}

// Returns the certifier as the reports leave it.
fn save_and_announce(writer: Writer, certifier: Certifier, reports: [Report]) -> Certifier {
  // Nobody is told of a certificate that isn't safely on the disk.
  claim before announce(announced, _) {
    last Writer.append<Outcome> returned (saved, _) and saved == announced
  }

  (entries, outcome) =
    writer.append((recorded, saved_at) => decide(certifier, reports, recorded, saved_at))
  announce(entries, outcome.log)
  outcome.certifier
}

fn announce(entries: [Entry], log: [LogLine]) {
  for line in log { output.log(copy line) }
  for entry in entries {
    if entry is :slot(slot) { announce_slot(slot) }
  }
}

fn announce_slot(slot: SlotEntry) {
  minimum = slot.finished.terms.minimum
  for pile in slot.finished.piles {
    for probe in pile.probes {
      if probe.reading is some(reading) and not probe.is_hot(minimum) {
        output.log(messages.cold(pile, probe, reading.celsius))
      }
    }
  }

  for certificate in slot.certificates { output.print(certificate.summary()) }
}
