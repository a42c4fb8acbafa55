// Lines that are in the record twice, as when a backup is joined to it.
import sim
import unix
import server/scenarios {
  CommandResult, Peers, move_clock, read_file, run_command, start_command, wait, write_file,
}
import ./helpers/commands { brief, in_seconds, report, report_on, standings, turn_pile, wait_until }
import ./helpers/records { append_to_record, saved_lines, saved_record, write_record }
import ./helpers/sample_builder { turned }
import ./helpers/samples
import ./helpers/thermometers { Thermometers }
import /src/main { with_yard }

with scenarios, Peers = Thermometers.new()

test "a backup that's joined to the record adds no stretch and no certificate" {
  with_yard(() => {
    sample = samples.two_stretches()
    expect report_on("status", sample.until("08:50").repeat(2)) == CommandResult {
      stdout: "as of 2026-11-02T08:50:00.000Z\nnorth: stretch 2 of 3, 0.1666 of 0.5 h\n",
    }

    expected = """
      as of 2026-11-02T09:20:00.000Z
      north: stretch 2 of 3 done, ready to turn
      south: stretch 1 of 3, 0.1666 of 0.5 h

      """
    expect report_on("status", sample.text() + sample.until("08:40"))
      == CommandResult { stdout: expected }
    turn_pile("south")
    expect report("status").stdout == expected.replace("0.1666", "0")

    cooled = samples.cooled()
    expect report_on("certified", cooled.until("09:20") + cooled.text()) == CommandResult {
      stdout: "north is certified: at least 55 C for 0.5 h, from 2026-11-02T08:00:00.000Z to 2026-11-02T08:30:00.000Z, turned 2026-11-02T08:35:00.000Z, from 2026-11-02T08:40:00.000Z to 2026-11-02T09:10:00.000Z, read every 600 s at core\n",
    }
  })
}

test "a running worker doesn't take a joined backup's turning for a new one" {
  with_yard(() => {
    process = start_command("{brief} --turns 2")
    wait(9s)
    turn_pile("north")
    backup = saved_record()
    wait(12s)
    append_to_record(backup)
    wait(20s)
    expect process.stdout() == "" and standings()[0] == "north: stretch 2 of 3 done, ready to turn"
  })
}

test "a last line that lacks only its newline still counts when it's repeated" {
  with_yard(() => {
    sample = samples.cooled()
    (earlier, last) = (sample.until("09:05"), copy sample.line_saved_at("09:10").trim_end())
    expect report_on("certified", earlier + last.repeat(each(2, 3)))
      == report_on("certified", earlier + last)
  })
}

test "a turning isn't taken for a repeat when the clock has been set back to an earlier one" {
  sim.set_max_delay(0ms)
  with_yard(() => {
    sample = samples.two_stretches()
    write_record("")
    for stretch in [sample.until("08:30"), sample.after("08:35")] {
      append_to_record(stretch)
      move_clock(sample.moment("08:35") - Clock.now().round_down(1ms))
      turn_pile("north")
    }

    expect standings()[0] == "north: stretch 3 of 3, 0 of 0.5 h"
  })
}

// What happens to a yard in one step. If the worker is ended, it's started again a second later.
table Incident    | signal: unix.SignalKind? {
  calm            | none
  turning         | none
  late_turning    | none
  crash           | :kill
  restart         | :term
  turning_cut_off | :term
  newline_cut_off | :term
}

// Returns what any command printed.
fn Incident.befall(self, folder: Str, now: Moment) -> Text {
  path = "{folder}/record.jsonl"
  saved = read_file(path) else panic("the worker made it")
  turned = "turned --record {folder} --pile north"
  match self {
    :calm | :crash | :restart => {}
    :turning => return run_command(turned).stdout
    :late_turning => return run_command("{turned} --at {now - 2500ms}").stdout
    :turning_cut_off => write_file(path, saved + `{"type":"turning","pi`)
    :newline_cut_off => write_file(path, saved.trim_end())
  }

  ""
}

// An incident, and which of the record's lines are then repeated, counting back from its end.
type Repeats = List<(Incident, List<u8>)> where it.size <= 6

test "whichever lines are repeated, and whenever, a yard gives the same answers as its twin" (
  steps: Repeats,
) {
  set_time_limit(120s)
  sim.set_max_delay(0ms)
  with_yard(() => {
    (began, folders) = (Clock.now().round_down(1ms), ["yard", "twin"])
    commands = folders.map(folder => "{brief.replace("yard", folder)} --turns 2")
    var workers = commands.map(command => start_command(command)), now = began + 10s
    for (incident, picks) in steps {
      wait_until(now)
      if incident.signal is some(kind) {
        for process in workers { process.signal(kind) }
      }

      wait(100ms)
      expect incident.befall("yard", now) == incident.befall("twin", now)
      lines = saved_lines().reversed()
      append_to_record(picks.map(pick => "{lines[Int(pick) % lines.size]}\n").join(""))
      wait_until(now + 1s)
      if incident.signal is not none { workers = commands.map(command => start_command(command)) }

      now += 12s
      wait_until(now - 500ms)
      answers = [0, 1].map(index => {
        reports = ["status", "certified"].map(
          name => run_command("{name} --record {folders[index]}").stdout
        )
        log = workers[index].stderr()
          .lines()
          .filter(line => not line.contains("damaged"))
          .join("\n")
        in_seconds(reports.join("") + workers[index].stdout() + log, began)
      })

      expect answers[0] == answers[1] and answers[0].starts_with("as of")
    }
  })
}
