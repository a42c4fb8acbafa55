// Pauses, changes of the clock and restarts of the machine.
import sim
import server/scenarios {
  HostProcess, Peers, move_clock, remove_file, start_command, wait, write_file,
}
import ./helpers/commands {
  brief, certified_in, certified_on_record, expect_north_in, run_and_stop, stop, usual,
  well_under_way,
}
import ./helpers/records { saved_record }
import ./helpers/thermometers { Thermometers, reads }
import /src/main { boot_id_file, restart_machine, with_yard }

with scenarios, Peers = Thermometers.new()

fn pause(process: HostProcess, length: Duration) {
  process.signal(:stop)
  wait(length)
  process.signal(:cont)
}

test "a short pause keeps the streak, and its slot earns nothing" {
  with_yard(() => {
    process = well_under_way()
    pause(process, 10s)
    expect_north_in(80s, process)
  })
}

test "a pause that misses a whole slot breaks the streak" {
  with_yard(() => {
    process = well_under_way()
    pause(process, 5m)
    expect_north_in(3m, process)
  })
}

test "an answer that's only read after a pause past its slot is late" {
  with_yard(() => {
    Peers.script("tail", [reads("60"), reads("60"), reads("60", after: 35s)])
    process = start_command("{usual} --timeout 5m")
    wait(150s)
    pause(process, 40s)
    expect_north_in(50s + 3m, process)
    expect process.stderr().contains("pile north: no reading from tail: no answer in time\n")
  })
}

test "a clock that jumps a little forward earns nothing" {
  with_yard(() => {
    process = well_under_way()
    move_clock(20s)
    expect_north_in(70s, process)
  })
}

test "a clock that's set back or far forward breaks the streak" {
  with_yard(() => {
    process = well_under_way()
    move_clock(each(-20s, -24h, 24h * 365 * 100))
    expect_north_in(3m, process)
  })
}

test "a clock that's nudged back while a probe is answering hides no cold reading" {
  with_yard(() => {
    Peers.script("tail", [reads("60"), reads("60"), reads("20", after: 500ms)])
    first = start_command(usual)
    wait(120s + 200ms)
    move_clock(-1s)
    wait(30s)
    stop(first)
    expect_north_in(31s + 3m, start_command(usual))
  })
}

// Milliseconds, up to the most that the clock can be set back without breaking the streaks.
type NudgeMs = Int where 0 <= it <= 2000

test "wherever a nudge of the clock falls, an answer that's given in its slot is recorded" (
  nudge: NudgeMs,
  nudged_after: NudgeMs,
  answered_after: NudgeMs,
  is_hot: Bool,
) {
  set_time_limit(120s)
  with_yard(() => {
    celsius = if is_hot { "70" } else { "20" }
    Peers.script("tail", [reads("60"), reads(celsius, after: Duration.from_ms(answered_after))])
    process = start_command(usual)
    wait(1m + Duration.from_ms(nudged_after))
    move_clock(-Duration.from_ms(nudge))
    wait(125s)
    stop(process)
    expect saved_record().contains("\"celsius\":{celsius}.000")
    expect certified_on_record() == if is_hot { "north south" } else { "south" }
  })
}

test "a clock that's set back during a stop breaks the streak" {
  with_yard(() => {
    run_and_stop(10m)
    move_clock(-10m - 5s)
    expect_north_in(3m, start_command(usual))
  })
}

test "a clock that's set back by about the stop's length breaks the streak, and the log says why" {
  with_yard(() => {
    command = "run --record yard --piles piles.json --minimum 55 --hours 0.001 --slot 1200ms"
    first = start_command(command)
    wait(2700ms)
    stop(first)
    move_clock(-10s)
    wait(10300ms)
    process = start_command(command)
    wait(3400ms)
    expect process.stdout() == ""
    expect process.stderr()
      .starts_with("the clock has been set back since the stop, so every pile starts again\n")
    wait(400ms)
    expect certified_in(process.stdout()) == "north south"
  })
}

// Tenths of a second.
type Tenths = Int where 0 <= it <= 100

test "however far the clock goes back, a streak goes on only if its stop really missed no slot" (
  stopped_for: Tenths,
  drawn_step: Tenths,
) {
  set_time_limit(120s)
  sim.set_max_delay(0ms)
  with_yard(() => {
    downtime = 100ms * stopped_for + 50ms
    step = each(100ms * drawn_step, 1900ms)
    command = brief.replace("0.002", "1")
    first = start_command(command)
    wait(7s)
    stop(first)
    move_clock(-step)
    wait(downtime)
    process = start_command(command)
    wait(40ms)

    // The slot after the open one ends 5 s after the stop.
    has_missed_a_slot = downtime >= 5s
    is_plainly_set_back = step > 2s or step > downtime
    credit = if has_missed_a_slot or is_plainly_set_back { "0" } else { "0.0011" }
    expect process.stderr().count("goes on with {credit} h") == 2
    expect process.stderr().contains("the clock has been set back")
      == (is_plainly_set_back or (has_missed_a_slot and downtime - step < 5s))
  })
}

test "a restart of the machine breaks every streak, though its clock stood still" {
  with_yard(() => {
    run_and_stop(10h)
    restart_machine()
    move_clock(-10h + each(10s, 40s))
    process = start_command(usual)
    expect_north_in(3m, process)
    expect process.stderr()
      .starts_with("the machine has restarted since the stop, so every pile starts again\n")
  })
}

test "certificates outlast a restart of the machine, and aren't given again" {
  with_yard(() => {
    first = start_command(usual)
    expect_north_in(3m, first)
    stop(first)
    restart_machine()
    process = start_command(usual)
    wait(5m)
    expect process.stdout() == "" and certified_on_record() == "north south"
  })
}

test "a stop breaks every streak if the boot ID is missing or blank" {
  with_yard(() => {
    if each(true, false) { remove_file(boot_id_file) } else { write_file(boot_id_file, "") }
    run_and_stop(10s)
    process = start_command(usual)
    expect_north_in(3m, process)
    expect process.stderr().starts_with("can't tell if the machine has restarted since the stop")
  })
}
