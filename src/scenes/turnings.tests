// Recording a turning as it's made, and the stretches on either side of it.
import time
import server/scenarios {
  CommandResult, HostProcess, Peers, move_clock, power_loss, read_file, run_command, set_disk_fault,
  start_command, wait, write_file,
}
import ./helpers/commands {
  brief, certified_in, certified_on_record, certified_times, expect_north_in, finish_first_stretch,
  in_seconds, once_turned, refusal, report, run_and_stop, standings, standings_since, stop,
  turn_pile, usual, well_under_way,
}
import ./helpers/records {
  record_if_any, saved_lines, saved_record, saved_slot_count, write_record,
}
import ./helpers/sample_builder { cold, turned }
import ./helpers/samples
import ./helpers/thermometers { Thermometers, reads }
import /src/main { restart_machine, with_yard }

with scenarios, Peers = Thermometers.new()

test "a turning shows at once, and leaves the certificates and the other piles" {
  with_yard(() => {
    write_record(samples.four_piles().text())
    turn_pile("north")
    turn_pile("east")
    power_loss()
    expect report("status") == CommandResult {
      stdout: """
        as of 2027-01-04T08:40:00.000Z
        north: stretch 1 of 1, 0 of 0.5 h
        south: stretch 1 of 1, 0.1666 of 0.5 h
        east: certified on 2027-01-04T08:30:00.000Z
        west: stretch 1 of 1, 0 of 0.5 h

        """,
    }
  })
}

test "only a pile in the last finished slot can be turned, and a refusal writes nothing" {
  with_yard(() => {
    write_file("yard/note.txt", "no record here\n")
    missing = run_command("turned --record yard --pile north")
    expect missing.exit_code == 1 and missing.stdout == "" and missing.stderr.contains("record")
    expect record_if_any() is none

    sample = samples.stricter_terms()
    for saved in [sample.until("08:00"), sample.text() + samples.half_a_line] {
      write_record(saved)
      expect refusal("turned --record yard --pile gone").contains("gone")
      expect refusal("turned --record yard --pile 'x\ny'").contains("x\u{fffd}y")
      expect record_if_any() == saved
    }

    // The record ends in half a line.
    expect run_command("turned --record yard --pile 'a\nb'").stdout
      == "a\u{fffd}b: turning recorded\n"
    expect standings()[1] == "a\u{fffd}b: stretch 1 of 1, 0 of 1 h"
  })
}

test "a turning just before a slot's end loses that pile its stretch, and no other" {
  with_yard(() => {
    process = start_command(usual)
    wait(179s + 900ms)
    turn_pile("north")
    wait(2s)
    expect certified_in(process.stdout()) == "south"
    expect_north_in(178s, process)
  })
}

test "a turning just after a slot's end costs no stretch, though the slot isn't saved yet" {
  with_yard(() => {
    process = start_command(usual)
    wait(179s + 500ms)
    process.signal(:stop)
    wait(1s)
    turn_pile("north")
    expect saved_slot_count() == 2
    process.signal(:cont)
    wait(1s)
    expect certified_in(process.stdout()) == "north south"
  })
}

test "a turning during a quick restart costs no other pile its streak" {
  with_yard(() => {
    run_and_stop(5s)
    turn_pile("north")
    wait(5s)
    process = start_command(usual)
    wait(82s)
    expect certified_in(process.stdout()) == "south"
    expect process.stderr()
      == "pile north: goes on with 0 h of credit\npile south: goes on with 0.0333 h of credit\n"
    expect_north_in(118s, process)
  })
}

test "a turning that can't be saved isn't reported, and doesn't stop the worker" {
  with_yard(() => {
    process = well_under_way()
    set_disk_fault(each(:full, :error), checks_next_run: false)
    result = run_command("turned --record yard --pile north")
    expect result.exit_code == 1 and result.stdout == ""
    set_disk_fault(:ok)
    expect_north_in(30s, process)
  })
}

test "a turning that's dated far ahead counts once, and holds nothing up" {
  with_yard(() => {
    finish_first_stretch()
    move_clock(24h * 365)
    turn_pile("north")
    move_clock(-24h * 365 + 1h)

    // It falls in the next slot to be saved, which is the one that the stop left open.
    first = start_command(once_turned)
    wait(130s)
    stop(first)
    expect standings()[0] == "north: stretch 2 of 2, 0.0333 of 0.05 h"
    expect_north_in(110s, start_command(once_turned))
  })
}

test "a pile is certified through its turnings, and more heat or more turnings add nothing" {
  with_yard(() => {
    began = Clock.now().round_down(1ms)
    Peers.script("tail", [reads("60"), reads("60"), reads("60"), reads("20")])
    process = start_command("{usual} --turns 2")
    wait(450s)
    expect standings()[0] == "north: stretch 1 of 3 done, ready to turn"
    turn_pile("north")
    expect standings()[0] == "north: stretch 2 of 3, 0 of 0.05 h"
    wait(2m)
    expect standings()[0] == "north: stretch 2 of 3, 0.0166 of 0.05 h"

    // This one is too early.
    turn_pile("north")
    wait(4m)
    turn_pile("north")
    wait(10s)
    turn_pile("north")
    expect_north_in(200s, process)
    expect in_seconds(process.stdout(), began)
      == "north is certified: at least 55 C for 0.05 h, "
        + "from 0 to 180, turned 450, from 600 to 780, turned 810, from 840 to 1020, "
        + "read every 60 s at head, tail"
    expect report("certified").stdout == process.stdout()
    expect standings_since(began)
      == ["north: certified on 1020", "south: stretch 1 of 3 done, ready to turn"]
    expect process.stderr() == """
      pile north: stretch 1 of 3 done, ready to turn
      pile south: stretch 1 of 3 done, ready to turn
      pile north: tail is cold, at 20.000 C
      pile north: stretch 2 of 3 done, ready to turn

      """
  })
}

test "a stretch and its turning outlast a crash and a restart of the machine" {
  with_yard(() => {
    _ = start_command(once_turned)
    wait(190s)
    is_turned_first = each(true, false)
    if is_turned_first { turn_pile("north") }
    restart_machine()
    if not is_turned_first { turn_pile("north") }
    wait(each(1s, 48h))
    process = start_command(once_turned)
    expect_north_in(3m, process)
    expect certified_on_record() == "north" and not process.stderr().contains("ready to turn")
  })
}

test "stretches add up only under the same terms and probes, and come back with them" {
  set_time_limit(120s)
  with_yard(() => {
    finish_first_stretch()
    piles = read_file("piles.json") else panic("the scene made it")
    (from, to) =
      each(("55", "56"), ("0.05", "0.04"), ("1m", "90s"), ("turns 1", "turns 2"), ("", ""))
    if from == "" {
      write_file("piles.json", piles.replace(`"tail"`, `"middle"`))
    }

    other = start_command(if from == "" { once_turned } else { once_turned.replace(from, to) })
    wait(10s)
    turn_pile("north")
    wait(5m)
    stop(other)
    expect other.stdout() == "" and standings()[0].starts_with("north: stretch 1 of ")

    // A streak would carry over to the first terms, so it's broken here.
    write_file("piles.json", piles)
    restart_machine()
    expect_north_in(3m, start_command(once_turned))
  })
}

test "a streak carries over to other turns, under which it's a first stretch" {
  with_yard(() => {
    run_and_stop(10s)
    process = start_command(once_turned)
    wait(82s)
    expect process.stdout() == "" and standings()[0] == "north: stretch 1 of 2 done, ready to turn"
    stop(process)
    expect_north_in(58s, start_command(usual))
  })
}

test "a turning counts wherever it falls in the worker's startup" {
  set_time_limit(120s)
  with_yard(() => {
    run_and_stop(5s)

    // Either one may be held up before any of its operations on files.
    var both = List<HostProcess>()
    simulate(only: [], () => {
      both = [start_command(usual), start_command("turned --record yard --pile north")]
      wait(10s)
    })

    wait(77s)
    expect both[1].exit_code() == 0 and certified_in(both[0].stdout()) == "south"
  })
}

test "a turning counts if it comes between the worker's read of the record and its start line" {
  with_yard(() => {
    run_and_stop(5s)

    // The worker reads the boot ID between the two.
    set_disk_fault(:stalled("/proc"))
    process = start_command(usual)
    wait(1s)
    turn_pile("north")
    expect saved_record().count(`"type":"start"`) == 1
    set_disk_fault(:ok)
    wait(86s)
    expect certified_in(process.stdout()) == "south"
  })
}

fn turnings_on_record() -> List<Moment> {
  saved_lines().filter_map(line => {
    at = try line.strip_prefix(`{"type":"turning","pile":"north","at":"`)
    time.parse(try at.strip_suffix(`"}`))
  })
}

// Checks north's certificate, which has one turn, against the turnings' own lines.
fn expect_turned_just_between_stretches() {
  [[a, b, turned_at, c, d]] =
    certified_times("north") else panic("north has no certificate with one turn")
  turnings = turnings_on_record()
  expect turnings.first_where(at => at >= b) == turned_at and turned_at < c
  expect not turnings.any(at => a <= at < b or c <= at < d)
}

// Steps of 10 ms, which cover the save at a slot's end.
type Offset = Int where 0 <= it <= 60

test "turnings that race each other and a slot's save all count, and cost south nothing" (
  offset: Offset,
  is_disk_slow: Bool,
) {
  set_time_limit(120s)
  with_yard(() => {
    process = start_command("{brief} --turns 1")
    wait(4500ms)
    turn_pile("south")
    if is_disk_slow { set_disk_fault(:slow(100ms)) }

    // North's first stretch has ended at 8 s, and its second would at 20 s.
    wait(5s)
    turn_pile("north")
    wait(10s + Duration.from_ms(offset * 10))
    racing = [0, 1, 2].map(_ => start_command("turned --record yard --pile north"))
    wait(20s)
    expect racing.all(turned => turned.exit_code() == 0) and turnings_on_record().size == 4
    expect_turned_just_between_stretches()
    stop(process)

    // South has every slot since its own turning, which was in the second.
    saved_stop = saved_lines().last() else ""
    expect saved_stop.ends_with("\"credit\":{4 * (saved_slot_count() - 2)}" + `}}]}}`)
  })
}

test "whatever fails, no reported turning is lost, or lies inside a stretch" {
  set_time_limit(120s)
  with_yard(() => {
    _ = start_command("{brief} --turns 1")
    wait(5s)
    var reported_count = 0
    simulate(
      () => for delay in [2950ms, 4s] {
        wait(delay)
        both = [0, 1].map(_ => start_command("turned --record yard --pile north"))
        for turned in both {
          _ = turned.wait_for_exit(2m)
          reported_count += turned.stdout().count("turning recorded")
        }
      }
    )

    power_loss()
    expect turnings_on_record().size >= reported_count

    // Once the faults are over, the pile can still be certified.
    _ = start_command("{brief} --turns 1")
    wait(13s)

    // This also warns of any part of a line that a failed write left.
    expect run_command("turned --record yard --pile north").stdout == "north: turning recorded\n"
    wait(13s)
    expect_turned_just_between_stretches()
  })
}
