// Entering a turning after the fact, with `turned --at`.
import sim
import server/scenarios {
  CommandResult, Peers, power_loss, run_command, set_disk_fault, start_command, wait,
}
import ./helpers/commands {
  brief, expect_north_in, finish_first_stretch, in_seconds, once_turned, refusal, refusal_of_time,
  report, report_on, standings, stop, turn_pile, usual, wait_until,
}
import ./helpers/records {
  append_to_record, record_if_any, saved_lines, saved_record, write_record,
}
import ./helpers/sample_builder { turned }
import ./helpers/samples
import ./helpers/thermometers { Thermometers, reads }
import /src/main { with_reheated_yard, with_yard }

with scenarios, Peers = Thermometers.new()

test "a turning that's entered late keeps just a streak that began after it" {
  with_reheated_yard(() => {
    turn_pile("north", at: "2026-11-02T09:35:00+01:00")
    turn_pile("south", at: "2026-11-02T08:45:30.250Z")
    turn_pile("east", at: "2026-11-02T08:40:00Z")
    expect refusal_of_time("west", "2099-11-02T08:35:00Z").contains("in the future")
    expect refusal_of_time("west", "2026-11-02T08:35:00").contains("Z or an offset")
    power_loss()
    expected = """
      as of 2026-11-02T09:00:00.000Z
      north: stretch 2 of 2, 0.3333 of 0.5 h
      south: stretch 2 of 2, 0 of 0.5 h
      east: stretch 1 of 2, 0 of 0.5 h
      west: stretch 1 of 2 done, ready to turn

      """
    expect report("status") == CommandResult { stdout: expected }
    turn_pile("north")
    expect report("status") == CommandResult { stdout: expected.replace("0.3333", "0") }
  })
}

test "a time that can't be read or has yet to come is refused, and so is an unknown pile" {
  with_reheated_yard(() => {
    for at in ["''", "now", "2026-11-02", "2026-02-30T08:35:00Z", "0000-01-01T00:00:00+01:00"] {
      expect refusal_of_time("west", at).contains("must be a date and a time")
    }

    for at in ["2026-11-03T07:00:01Z", "2026-11-03T06:30:00-01:00"] {
      expect refusal_of_time("west", at).contains("in the future")
    }

    expect refusal("turned --record yard --pile gone --at 2026-11-02T08:35:00Z").contains("gone")
    expect record_if_any() == samples.reheated().text()
    expect run_command("turned --record yrad --pile west --at 2026-11-02T08:35:00Z").exit_code == 1
    turn_pile("west", at: "2026-11-03T08:00:00+01:00")
  })
}

test "a time is refused inside a finished stretch, and follows it only from its end" {
  with_reheated_yard(() => {
    for at in ["2026-11-02T08:00:00Z", "2026-11-02T08:29:59.9999Z"] {
      expect refusal_of_time("south", at)
        .contains("stretch from 2026-11-02T08:00:00.000Z to 2026-11-02T08:30:00.000Z")
    }

    // South's streak began after these, but it has already made a stretch.
    turn_pile("south", at: "2026-11-02T07:59:59.999Z")
    turn_pile("south", at: "0000-01-01T00:00:00Z")
    turn_pile("west", at: "2026-11-02T08:30:00Z")
    turn_pile("east", at: "2026-11-02T08:15:00Z")
    expect standings()[1..] == [
      "south: stretch 1 of 2 done, ready to turn",
      "east: stretch 1 of 2, 0.3333 of 0.5 h",
      "west: stretch 2 of 2, 0.3333 of 0.5 h",
    ]
  })
}

test "a stretch's last millisecond is refused, and a time from before the record adds nothing" {
  with_yard(() => {
    write_record(samples.ready_to_turn().text())
    expect refusal_of_time("north", "2026-11-02T08:29:59.999Z").contains("stretch")
    turn_pile("north", at: "2026-11-02T07:55:00Z")
    expect report("status") == CommandResult {
      stdout: """
        as of 2026-11-02T08:40:00.000Z
        north: stretch 1 of 2 done, ready to turn
        south: stretch 1 of 2 done, ready to turn

        """,
    }
  })
}

test "a time is refused inside a stretch of other terms, or a certificate whose slots are lost" {
  with_yard(() => {
    began = Clock.now()
    first = start_command(once_turned)
    wait(190s)
    turn_pile("north")
    expect_north_in(230s, first)
    stop(first)
    _ = start_command(usual.replace("0.05", "1"))
    wait(1m)
    expect standings()[1].starts_with("south: stretch 1 of 1, ")
    expect refusal_of_time("south", "{began + 1m}").contains("finished stretch")

    saved = saved_lines()
    power_loss()
    write_record(saved.filter(line => line.contains(`"earlier"`)).join(""))
    for at in [began + 1m, began + 5m] {
      expect refusal_of_time("north", "{at}").contains("finished stretch")
    }

    turn_pile("north", at: "{began + 200s}")
  })
}

test "a kept streak that has the hours finishes its stretch with the open slot, if that's hot" {
  with_yard(() => {
    began = Clock.now().round_down(1ms)
    (is_hot, is_stopped) = (each(true, false), each(false, true))
    cycle = [reads("60"), reads("60"), reads("60"), reads("20"), reads("60"), reads("60")]
    Peers.script(
      "tail",
      cycle + [reads("60"), reads("60"), reads(if is_hot { "60" } else { "20" })],
    )
    var process = start_command(once_turned)
    wait(500s)
    if is_stopped { stop(process) }
    turn_pile("north", at: "{began + 200s}")
    expect standings()[0] == "north: stretch 2 of 2, 0.0666 of 0.05 h"
    if is_stopped { process = start_command(once_turned) }
    expect_north_in(if is_hot { 40s } else { 220s }, process)
    last = if is_hot { "from 240 to 540" } else { "from 540 to 720" }
    expect in_seconds(process.stdout(), began).contains("from 0 to 180, turned 200, {last}, read")
    expect process.stdout().contains("turned {began + 200s}, ")
    expect report("certified").stdout == process.stdout()
  })
}

test "a certificate gives the turning that was recorded first, whichever slots they fall in" {
  with_yard(() => {
    began = Clock.now().round_down(1ms)
    finish_first_stretch()
    wait(1h)

    // The stop left a slot open until 300 s. A later turning has to wait for the one after it.
    (first, second) = each((200s, 190s), (200s, 1000s), (1000s, 200s), (3850s, 200s))
    if first == 3850s { turn_pile("north") } else { turn_pile("north", at: "{began + first}") }
    turn_pile("north", at: "{began + second}")
    expect standings()[0] == "north: stretch 2 of 2, 0 of 0.05 h"
    wait(1s)
    process = start_command(once_turned)
    expect_north_in(3m, process)
    expect in_seconds(process.stdout(), began).contains("to 180, turned {first.seconds()}, from")
  })
}

test "an extra turning follows no stretch, even if the line of the one before it is lost" {
  with_yard(() => {
    var record = samples.ready_to_turn()
    record.add_late_turning("north", "08:35", entered_at: "08:41", is_extra: true)
    record.add_late_turning("south", "08:35", entered_at: "08:42")
    expect report_on("status", record.text()) == CommandResult {
      stdout: """
        as of 2026-11-02T08:40:00.000Z
        north: stretch 1 of 2 done, ready to turn
        south: stretch 2 of 2, 0 of 0.5 h

        """,
    }
  })
}

// Steps of 20 ms, which cover the save at a slot's end.
type Offset = Int where 0 <= it <= 60

test "late turnings that race the save of a stretch either prevent it or are refused" (
  offset: Offset,
) {
  set_time_limit(120s)
  with_yard(() => {
    began = Clock.now()
    process = start_command("{brief} --turns 1")

    // Each pile's first stretch ends at 8 s. The record ends in half a line until then.
    wait(5s)
    append_to_record("a note")
    set_disk_fault(:slow(100ms))
    wait(2200ms + Duration.from_ms(offset * 20))
    racing = [("north", 2s), ("north", 3s), ("south", -1s)].map(((pile, after)) => {
      start_command("turned --record yard --pile {pile} --at {began + after}")
    })

    wait_until(began + 11s)
    expect racing[2].exit_code() == 0
    accepted_count = racing[..2].count(turned => turned.exit_code() == 0)
    expect racing[..2].count(turned => turned.exit_code() == 2) == 2 - accepted_count
    expect racing.all(turned => turned.stderr().count("damaged") == 1)
    expect process.stderr().contains("pile north: stretch 1 of 2 done") == (accepted_count == 0)
    expect process.stderr().contains("pile south: stretch 1 of 2 done")
    expect saved_record().count(`{"type":"turning"`) == accepted_count + 1
  })
}

test "wherever a late turning is held up, no stretch is finished around it" {
  set_time_limit(120s)
  with_yard(() => {
    command = "turned --record yard --pile north --at {Clock.now() + 2s}"
    _ = start_command("{brief} --turns 1")
    wait(5s)
    append_to_record("a note")
    wait(2950ms)

    // It may be held up before any of its operations on files, while the stretch is saved at 8 s.
    sim.set_max_delay(1s)
    var first = CommandResult {}
    simulate(only: [], () => { first = run_command(command) })
    wait(10s)
    expect first.exit_code is 0 | 2 and first.stderr.count("damaged") == 1

    // The same time is refused now just if it lies in a stretch.
    expect run_command(command).exit_code == first.exit_code
  })
}
