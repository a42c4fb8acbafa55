// Polls every probe in each slot and records the results, until it's canceled.
import clock
import queue
import system
import tasks
import ./certificates
import ./layout { Address, Layout }
import ./record { Entry, History, SlotEntry }
import ./terms { Terms }
import ./thermometer { Answer, Pacing }
import ./yard { Yard }

pub data Job { layout: Layout, terms: Terms, pacing: Pacing, folder: Path }

// Saving has a task of its own, so that a slow disk takes no time from the probes.
pub fn run(job: Job, history: History) {
  queue.Queue<Entry>.new(system.no_limit).with_handle(unsaved => {
    _ = tasks.all(
      () => {
        watch(job, history, entry => {
          if not queue.try_put(unsaved, entry) { panic("the queue is open, and has no limit") }
        })

        queue.close(unsaved)
      },

      // After a cancel, this still saves all that's queued.
      () => tasks.uncanceled(forever, () => {
        while queue.pop_many(unsaved, system.no_limit) is :ok(entries) {
          save_and_announce(job.folder, entries)
        }
      }),
    )
  })
}

fn watch(job: Job, history: History, save: fn(Entry)) {
  var yard = Yard.new(job.terms, job.layout.piles, Clock.now().round_down(1ms))
  var held = copy history.certificates
  while not tasks.is_canceled() {
    (_, answers) = tasks.race(
      () => clock.sleep_until(yard.slot.end),
      () => poll_until_canceled(job.layout.addresses, job.pacing),
    )

    now = Clock.now().round_down(1ms)
    for index, address in job.layout.addresses {
      match answers[index] {
        :reading(reading) => yard.accept(address.pile_index, address.probe_index, reading)
        :no_reading(why) => if now >= yard.slot.end { log_missing(yard, address, why) }
      }
    }

    finished = yard.advance(now) else continue
    earned = certificates.due(finished, held)
    held.extend(earned)
    save(:slot(SlotEntry { finished, certificates: earned }))
  }
}

fn save_and_announce(folder: Path, entries: [Entry]) {
  // Nobody is told of a certificate that isn't safely on the disk.
  claim before announce(_) { record.append(_, entries) returned _ }

  record.append(folder, entries)
  for entry in entries {
    :slot(slot) = entry
    announce(slot)
  }
}

fn announce(slot: SlotEntry) {
  minimum = slot.finished.terms.minimum
  for pile in slot.finished.piles {
    for probe in pile.probes {
      if probe.reading is some(reading) and not probe.is_hot(minimum) {
        Log.line("pile {pile.name}: {probe.name} is cold, at {reading.celsius} C")
      }
    }
  }

  for certificate in slot.certificates { Console.print(certificate.summary()) }
}

// Each probe has a task of its own, with no limit on how many run, so none waits for another.
fn poll_until_canceled(addresses: [Address], pacing: Pacing) -> List<Answer> {
  answers = tasks.map(addresses, address => thermometer.poll(address.url, pacing))
  _ = tasks.sleep(forever)
  answers
}

fn log_missing(yard: Yard, address: Address, why: Str) {
  pile = yard.piles[address.pile_index]
  probe = pile.probes[address.probe_index]
  Log.line("pile {pile.name}: no reading from {probe.name}: {system.unquoted_line(why)}")
}
