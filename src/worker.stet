// Polls every probe in each slot and records the results, until it's canceled.
import io
import queue
import system
import tasks
import web
import ./boot { BootId, MachineTime }
import ./certificates { is_certified }
import ./certifier { Certifier }
import ./history { History }
import ./layout { Address, Layout }
import ./messages
import ./output
import ./pile { Believable }
import ./record { Entry, SlotEntry, Start }
import ./record_writer { Writer }
import ./roll_call { RollCall, Unheard }
import ./terms { Terms }
import ./thermometer { Answer, Pacing }
import ./turning { Turning }
import ./vigil { Lapse, Vigil }
import ./yard { Finished }

pub data Job { layout: Layout, terms: Terms, pacing: Pacing, boot: BootId? }

// What the probes reported until `end`, and any lapse that was noticed by then.
data Round {
  readings: List<(Address, Believable)> = [],
  end: MachineTime,
  lapse: Lapse?,
  logs_streaks: Bool,
}

// What the task that polls tells the one that saves.
type Report = round(Round) | stop(MachineTime)

// What some reports lead to, besides entries. Nothing is logged until those are saved.
data Outcome { certifier: Certifier, log: List<LogLine> = [] }

// Saving has a task of its own, so that a slow disk takes no time from the probes. That task also
// makes the decisions, with the record locked, so that no turning can slip in before a slot's line.
pub fn run(job: Job, writer: Writer, history: History) {
  // The start is saved first. Otherwise a crash would leave the last stop as the last line, and
  // the next run would resume from it without the readings that this one has seen.
  claim before watch(_, _, _, _, _) { Writer.append returned _ }

  // The run is dated by the clock, so the certifier knows which time was spent stopped.
  claim before Certifier.start(_, _, _, started_at) {
    last Vigil.look returned (seen, _) and seen == started_at
  }

  // A write to a standard stream can block every task, for as long as its reader likes.
  claim never uses Log except [io.open_appender, web.send]
  claim never uses Stdout

  (_, recorded) = writer.append((turnings, at) => ([:start(Start { at })], copy turnings))
  var vigil = Vigil.new(job.boot)
  now = vigil.look().0
  var certifier = Certifier.start(job.terms, job.layout.piles, history, now)
  certifier.add_turnings(recorded)
  if history.stop?.doubt(now) is some(doubt) { output.log(messages.doubted_stop(doubt)) }

  first = Round { end: now, lapse: none, logs_streaks: history.has_entries }

  queue.Queue<Report>.new(system.no_limit).with_handle(unsaved => {
    _ = tasks.all(
      () => {
        watch(job, RollCall.of(certifier.yard, job.layout.addresses), edit vigil, first, report => {
          if not queue.try_put(unsaved, report) { panic("the queue is open, and has no limit") }
        })

        queue.close(unsaved)
      },

      // After a cancel, this still saves all that's queued.
      () => tasks.uncanceled(forever, () => {
        var latest = certifier
        while queue.pop_many(unsaved, system.no_limit) is :ok(reports) {
          latest = save_and_announce(writer, latest, reports)
        }
      }),
    )
  })
}

fn watch(
  job: Job,
  take roll_call: RollCall,
  edit vigil: Vigil,
  take round: Round,
  report: fn(Report),
) {
  // A round lasts until the slot's end, a lapse or a stop, which cancels the tries under way.
  loop {
    for missing in roll_call.move_on(round.end.clock, round.lapse) {
      log_missing(missing, job.layout)
    }

    report(:round(copy round))
    if tasks.is_canceled() { break }
    (_, answers) = tasks.race(
      () => vigil.wait_until(roll_call.end),
      () => poll_until_canceled(roll_call.unheard, job.pacing),
    )

    (end, lapse) = vigil.look()
    if lapse is some(kind) { output.log(messages.lapse(kind)) }
    round = Round {
      readings: roll_call.add_answers(answers),
      end,
      lapse,
      logs_streaks: lapse is not none,
    }
  }

  report(:stop(round.end))
}

fn decide(
  certifier: Certifier,
  reports: [Report],
  recorded: [Turning],
  saved_at: Moment,
) -> (List<Entry>, Outcome) {
  var outcome = Outcome { certifier: copy certifier }, entries = List<Entry>()
  outcome.certifier.add_turnings(recorded)
  for report in reports {
    match report {
      :round(round) => if outcome.add_round(round, saved_at) is some(entry) {
        entries.push(:slot(entry))
      }
      :stop(now) => entries.push(:stop(outcome.certifier.stop(now)))
    }
  }

  (entries, outcome)
}

fn Outcome.add_round(edit self, round: Round, saved_at: Moment) -> SlotEntry? {
  for (address, reading) in round.readings {
    @certifier.accept(address.pile_index, address.probe_index, reading)
  }

  entry = @certifier.move_on(round.end.clock, round.lapse, saved_at)
  if round.logs_streaks {
    for pile in @certifier.yard.piles {
      @log.push(messages.goes_on(pile, pile.credit_after(@certifier.turnings)))
    }
  }

  if entry is some(closed) { @log_ready_piles(closed.finished) }
  entry
}

fn Outcome.log_ready_piles(edit self, finished: Finished) {
  terms = finished.terms
  for pile in finished.piles {
    stretches = @certifier.progress.of(pile, terms)
    if stretches.unturned?.to == finished.slot.end
        and not is_certified(pile, terms, @certifier.held) {
      @log.push(messages.ready_to_turn(pile, stretches.turned.size + 1, terms))
    }
  }
}

// Returns the certifier as the reports leave it.
fn save_and_announce(writer: Writer, certifier: Certifier, reports: [Report]) -> Certifier {
  // Nobody is told of a certificate that isn't safely on the disk.
  claim before announce(announced, _) {
    last Writer.append<Outcome> returned (saved, _) and saved == announced
  }

  (entries, outcome) =
    writer.append((recorded, saved_at) => decide(certifier, reports, recorded, saved_at))
  announce(entries, outcome.log)
  outcome.certifier
}

fn announce(entries: [Entry], log: [LogLine]) {
  for line in log { output.log(copy line) }
  for entry in entries {
    if entry is :slot(slot) { announce_slot(slot) }
  }
}

fn announce_slot(slot: SlotEntry) {
  minimum = slot.finished.terms.minimum
  for pile in slot.finished.piles {
    for probe in pile.probes {
      if probe.reading is some(reading) and not probe.is_hot(minimum) {
        output.log(messages.cold(pile, probe, reading.celsius))
      }
    }
  }

  for certificate in slot.certificates { output.print(certificate.summary()) }
}

// Each probe has a task of its own, with no limit on how many run, so none waits for another.
fn poll_until_canceled(probes: [Unheard], pacing: Pacing) -> List<Answer> {
  answers = tasks.map(probes, probe => thermometer.poll(probe.address.url, pacing))
  _ = tasks.sleep(forever)
  answers
}

fn log_missing(missing: Unheard, layout: Layout) {
  pile = layout.piles[missing.address.pile_index]
  output.log(messages.missing(pile, pile.probes[missing.address.probe_index], missing.failure))
}
