// These tests run the real main on a simulated machine, and play the thermometers.
import sim
import server/scenarios {
  CommandResult, FakeResponse, HostProcess, Peers, move_clock, peer_address, power_loss, read_file,
  run_command, set_disk_fault, start_command, wait, write_file,
}
import ./model { Lateness, Phase, PlayedSlot, Upset, first_stretch, is_in_stretch, milestones }
import ./scenes/helpers/commands {
  brief, certified_in, certified_on_record, certified_times, expect_north_in, finish_first_stretch,
  in_seconds, once_turned, refusal, refusal_of_time, report, standings, standings_since, stop,
  turn_pile, usual, wait_until,
}
import ./scenes/helpers/records {
  append_to_record, record_if_any, saved_lines, saved_record, saved_slot_count, write_record,
}
import ./scenes/helpers/samples
import ./scenes/helpers/thermometers { Thermometers, reads }

with Peers = Thermometers.new()

// Linux puts a new random ID here each time that the machine starts.
pub const boot_id_file = "/proc/sys/kernel/random/boot_id"

pub fn with_yard(scene: fn()) {
  piles = """
    \{
      "north": \{"head": "{peer_address("head")}", "tail": "{peer_address("tail")}"\},
      "south": \{"core": "{peer_address("core")}"\}
    \}
    """
  scenarios.run(
    main,
    autostart: false,
    files: [("piles.json", piles), (boot_id_file, "b\n")],
    scene,
  )
}

pub fn restart_machine() {
  power_loss()
  write_file(boot_id_file, "b" + (read_file(boot_id_file) else ""))
}

// What the probe `tail` does in one slot.
table ProbeBehavior | is_hot: Bool {
  hot               | true
  slow              | true
  retried           | true
  garbled_first     | true
  too_hot_first     | true
  cold              | false
  too_hot           | false
  silent            | false
}

type ProbeBehaviors = List<ProbeBehavior> where it.size <= 7

fn ProbeBehavior.answers(self) -> List<FakeResponse> {
  match self {
    :hot => [reads("55")]
    :slow => [reads("70", after: 500ms)]
    :retried => [reads("20", after: 1500ms), reads("70")]
    :garbled_first => [reads("7O"), reads("70")]
    :too_hot_first => [reads("850"), reads("100")]
    :cold => [reads("54.9999"), reads("70")]
    :too_hot => List.filled(24, reads("100.001"))
    :silent => List.filled(12, reads("70", after: 4s))
  }
}

test "the worker agrees with a plain reading of the spec" (behaviors: ProbeBehaviors)
    with scenarios {
  set_time_limit(120s)
  sim.set_max_delay(0ms)
  with_yard(() => {
    process = start_command(brief)
    for behavior in behaviors {
      Peers.forget_scripts()
      Peers.script("tail", behavior.answers())
      wait(if Peers.asked.is_empty() { 3900ms } else { 4s })
    }

    wait(200ms)
    stop(process)
    has_stretch =
      behaviors.map(behavior => if behavior.is_hot { "H" } else { "-" }).join("").contains("HH")
    expect certified_in(process.stdout()).contains("north") == has_stretch
    expect saved_slot_count() == behaviors.size
  })
}

// A pile needs two slots of 20 s each, which are long enough to hold a pause that's noticed.
const roomy =
  "run --record yard --piles piles.json --minimum 55 --hours 0.01 --slot 20s --timeout 1s"

type Steps = List<(ProbeBehavior, Upset)> where it.size <= 8

fn interrupt(process: HostProcess, upset: Upset) {
  if upset is :crash {
    power_loss()
  } else if upset.is_stop {
    stop(process)
    if upset is :reboot { restart_machine() }
  } else if upset.length is not none {
    process.signal(:stop)
  }
}

// Adds the log of a process that has ended to `earlier_log`.
fn bring_back(edit process: HostProcess, edit earlier_log: Text, upset: Upset, command: Str) {
  if upset is :crash or upset.is_stop {
    earlier_log += process.stderr()
    process = start_command(command)
  } else if upset.length is not none {
    process.signal(:cont)
  }
}

// Whole seconds leave out the few milliseconds that a worker takes to start.
fn seconds_since(began: Moment, times: [Moment]) -> List<Int> {
  times.map(at => (at - began).seconds())
}

fn certified_seconds(pile: Str, began: Moment) -> List<List<Int>> {
  certified_times(pile).map(times => seconds_since(began, times))
}

// Checks that the log has one line for each cold or missing reading in the saved slots.
fn expect_each_break_logged(log: Str) {
  slots = saved_lines().filter(line => line.starts_with(`{"type":"slot"`)).join("\n")
  expect log.count("tail is cold") == slots.count(`"celsius":54.999`)
  for probe in ["head", "tail", "core"] {
    expect log.count("no reading from {probe}") == slots.count("\{\"name\":\"{probe}\"\}")
  }
}

// One slot of a run. During the upset, north may be turned, or else have a turning entered late.
data Step {
  behavior: ProbeBehavior,
  upset: Upset,
  is_turned: Bool = false,
  lateness: Lateness? = none,
}

// Plays a slot for each step. Returns the slots as north went through them, and the log.
fn play(turns: Int, steps: [Step], began: Moment) -> (List<PlayedSlot>, Text) {
  command = "{roomy} --turns {turns}"
  var process = start_command(command), start = began, north = List<PlayedSlot>()
  var earlier_log = ""
  for step in steps {
    (behavior, upset) = (step.behavior, step.upset)

    // A silent probe is tried every 2 s. The worker comes back on an odd second, so that no try
    // falls between this change of script and the end of the last slot.
    Peers.forget_scripts()
    Peers.script("tail", behavior.answers())
    if north.last() is some(previous) and previous.upset.length != :within_slot {
      wait_until(if previous.upset.length == :into_next_slot { start + 3s } else { start })
      bring_back(edit process, edit earlier_log, previous.upset, command)
    }

    wait_until(start + 7500ms)
    interrupt(process, upset)
    var turned_at: Moment? = none
    if step.is_turned and saved_slot_count() > 0 {
      wait_until(start + 8s)
      turned_at = start + 8s
      turn_pile("north")
    } else if step.lateness is some(halves) {
      // The half second allows for the time that a worker takes to start.
      at = start + 500ms - 10s * halves
      if is_in_stretch(at, milestones(north, 2, 20s, turns)) {
        expect refusal_of_time("north", "{at}").contains("finished stretch")
      } else {
        turned_at = at
        turn_pile("north", at: "{at}")
      }
    }

    north.push(PlayedSlot { start, is_hot: behavior.is_hot, upset, turned_at })
    if upset.length == :within_slot {
      wait_until(start + 13s)
      bring_back(edit process, edit earlier_log, upset, command)
    }

    start += if upset.ends_slot() {
      9s
    } else if upset.length == :past_next_slot {
      41s
    } else {
      20s
    }

    wait_until(start - 500ms)
  }

  wait(1s)
  (north, earlier_log + process.stderr())
}

test "through stops, pauses, crashes and reboots, the worker agrees with the model" (steps: Steps)
    with scenarios {
  set_time_limit(120s)
  sim.set_max_delay(0ms)
  with_yard(() => {
    began = Clock.now().round_down(1ms)
    (north, log) = play(0, steps.map(((behavior, upset)) => Step { behavior, upset }), began)
    south = north.map(slot => PlayedSlot { ..slot, is_hot: true })
    for (pile, played) in [("north", north), ("south", south)] {
      expect certified_seconds(pile, began) == match first_stretch(played, 2, 20s) {
        some((from, to)) => [seconds_since(began, [from, to])]
        none => []
      }
    }

    expect_each_break_logged(log)
  })
}

type Phases = List<Phase> where it.size <= 8

test "through turnings, the certificates, the log and the status agree with the model" (
  phases: Phases,
  is_turned_twice: Bool,
) with scenarios {
  set_time_limit(120s)
  compare_with_model(phases.map(phase => (phase, none)), is_turned_twice)
}

type LatePhases = List<(Phase, Lateness?)> where it.size <= 8

test "late turnings agree with the model, and just those inside a stretch are refused" (
  phases: LatePhases,
  is_turned_twice: Bool,
) with scenarios {
  set_time_limit(120s)
  compare_with_model(phases, is_turned_twice)
}

fn compare_with_model(phases: [(Phase, Lateness?)], is_turned_twice: Bool) {
  sim.set_max_delay(0ms)
  with_yard(() => {
    middle = phases.map(((phase, lateness)) => Step {
      behavior: if phase.is_hot { :hot } else { :cold },
      upset: phase.upset,
      is_turned: phase.is_turned,
      lateness,
    })

    // The first stretch is a given, and the last is likely, so that many runs reach a certificate.
    stretch_of_heat = List.filled(2, Step { behavior: :hot, upset: :calm })
    steps = stretch_of_heat + middle + stretch_of_heat
    (turns, began) = (if is_turned_twice { 2 } else { 1 }, Clock.now().round_down(1ms))
    (north, log) = play(turns, steps, began)

    times = milestones(north, 2, 20s, turns)
    is_certified = times.size == 3 * turns + 2
    expect certified_on_record() == if is_certified { "north" } else { "" }
    expect certified_seconds("north", began)
      == if is_certified { [seconds_since(began, times)] } else { [] }

    stretch = "north: stretch {times.size / 3 + 1} of {turns + 1}"
    standing = standings_since(began)[0]
    if is_certified {
      expect standing == "north: certified on {(times[times.size - 1] - began).seconds()}"
    } else if times.size % 3 == 2 {
      expect standing == "{stretch} done, ready to turn"
    } else {
      expect standing.starts_with("{stretch}, ")
    }

    expect log.count("pile north: stretch") == min((times.size + 1) / 3, turns)
    expect log.count("pile south: stretch") == 1
  })
}

// The clock shows 2026-11-03T07:00:00Z, which is the morning after the record's last slot.
pub fn with_reheated_yard(scene: fn()) {
  with_yard(() => {
    move_clock(Moment.from_seconds(1_793_689_200) - Clock.now())
    write_record(samples.reheated().text())
    scene()
  })
}

test "a turning that's entered late keeps just a streak that began after it" with scenarios {
  with_reheated_yard(() => {
    turn_pile("north", at: "2026-11-02T09:35:00+01:00")
    turn_pile("south", at: "2026-11-02T08:45:30.250Z")
    turn_pile("east", at: "2026-11-02T08:40:00Z")
    expect refusal_of_time("west", "2099-11-02T08:35:00Z").contains("in the future")
    expect refusal_of_time("west", "2026-11-02T08:35:00").contains("Z or an offset")
    power_loss()
    expected = """
      as of 2026-11-02T09:00:00.000Z
      north: stretch 2 of 2, 0.3333 of 0.5 h
      south: stretch 2 of 2, 0 of 0.5 h
      east: stretch 1 of 2, 0 of 0.5 h
      west: stretch 1 of 2 done, ready to turn

      """
    expect report("status") == CommandResult { stdout: expected }
    turn_pile("north")
    expect report("status") == CommandResult { stdout: expected.replace("0.3333", "0") }
  })
}

test "a time that can't be read or has yet to come is refused, and so is an unknown pile"
    with scenarios {
  with_reheated_yard(() => {
    for at in ["''", "now", "2026-11-02", "2026-02-30T08:35:00Z", "0000-01-01T00:00:00+01:00"] {
      expect refusal_of_time("west", at).contains("must be a date and a time")
    }

    for at in ["2026-11-03T07:00:01Z", "2026-11-03T06:30:00-01:00"] {
      expect refusal_of_time("west", at).contains("in the future")
    }

    expect refusal("turned --record yard --pile gone --at 2026-11-02T08:35:00Z").contains("gone")
    expect record_if_any() == samples.reheated().text()
    expect run_command("turned --record yrad --pile west --at 2026-11-02T08:35:00Z").exit_code == 1
    turn_pile("west", at: "2026-11-03T08:00:00+01:00")
  })
}

test "a time is refused inside a finished stretch, and follows it only from its end"
    with scenarios {
  with_reheated_yard(() => {
    for at in ["2026-11-02T08:00:00Z", "2026-11-02T08:29:59.9999Z"] {
      expect refusal_of_time("south", at)
        .contains("stretch from 2026-11-02T08:00:00.000Z to 2026-11-02T08:30:00.000Z")
    }

    // South's streak began after these, but it has already made a stretch.
    turn_pile("south", at: "2026-11-02T07:59:59.999Z")
    turn_pile("south", at: "0000-01-01T00:00:00Z")
    turn_pile("west", at: "2026-11-02T08:30:00Z")
    turn_pile("east", at: "2026-11-02T08:15:00Z")
    expect standings()[1..] == [
      "south: stretch 1 of 2 done, ready to turn",
      "east: stretch 1 of 2, 0.3333 of 0.5 h",
      "west: stretch 2 of 2, 0.3333 of 0.5 h",
    ]
  })
}

test "a kept streak that has the hours finishes its stretch with the open slot, if that's hot"
    with scenarios {
  with_yard(() => {
    began = Clock.now().round_down(1ms)
    (is_hot, is_stopped) = (each(true, false), each(false, true))
    cycle = [reads("60"), reads("60"), reads("60"), reads("20"), reads("60"), reads("60")]
    Peers.script(
      "tail",
      cycle + [reads("60"), reads("60"), reads(if is_hot { "60" } else { "20" })],
    )
    var process = start_command(once_turned)
    wait(500s)
    if is_stopped { stop(process) }
    turn_pile("north", at: "{began + 200s}")
    expect standings()[0] == "north: stretch 2 of 2, 0.0666 of 0.05 h"
    if is_stopped { process = start_command(once_turned) }
    expect_north_in(if is_hot { 40s } else { 220s }, process)
    last = if is_hot { "from 240 to 540" } else { "from 540 to 720" }
    expect in_seconds(process.stdout(), began).contains("from 0 to 180, turned 200, {last}, read")
    expect process.stdout().contains("turned {began + 200s}, ")
    expect report("certified").stdout == process.stdout()
  })
}

test "a certificate gives the turning that was recorded first, whichever slots they fall in"
    with scenarios {
  with_yard(() => {
    began = Clock.now().round_down(1ms)
    finish_first_stretch()
    wait(1h)

    // The stop left a slot open until 300 s. A later turning has to wait for the one after it.
    (first, second) = each((200s, 190s), (200s, 1000s), (1000s, 200s), (3850s, 200s))
    if first == 3850s { turn_pile("north") } else { turn_pile("north", at: "{began + first}") }
    turn_pile("north", at: "{began + second}")
    expect standings()[0] == "north: stretch 2 of 2, 0 of 0.05 h"
    wait(1s)
    process = start_command(once_turned)
    expect_north_in(3m, process)
    expect in_seconds(process.stdout(), began).contains("to 180, turned {first.seconds()}, from")
  })
}

test "a time is refused inside a stretch of other terms, or a certificate whose slots are lost"
    with scenarios {
  with_yard(() => {
    began = Clock.now()
    first = start_command(once_turned)
    wait(190s)
    turn_pile("north")
    expect_north_in(230s, first)
    stop(first)
    _ = start_command(usual.replace("0.05", "1"))
    wait(1m)
    expect standings()[1].starts_with("south: stretch 1 of 1, ")
    expect refusal_of_time("south", "{began + 1m}").contains("finished stretch")

    saved = saved_lines()
    power_loss()
    write_record(saved.filter(line => line.contains(`"earlier"`)).join(""))
    for at in [began + 1m, began + 5m] {
      expect refusal_of_time("north", "{at}").contains("finished stretch")
    }

    turn_pile("north", at: "{began + 200s}")
  })
}

// Steps of 20 ms, which cover the save at a slot's end.
type Offset = Int where 0 <= it <= 60

test "late turnings that race the save of a stretch either prevent it or are refused" (
  offset: Offset,
) with scenarios {
  set_time_limit(120s)
  with_yard(() => {
    began = Clock.now()
    process = start_command("{brief} --turns 1")

    // Each pile's first stretch ends at 8 s. The record ends in half a line until then.
    wait(5s)
    append_to_record("a note")
    set_disk_fault(:slow(100ms))
    wait(2200ms + Duration.from_ms(offset * 20))
    racing = [("north", 2s), ("north", 3s), ("south", -1s)].map(((pile, after)) => {
      start_command("turned --record yard --pile {pile} --at {began + after}")
    })

    wait_until(began + 11s)
    expect racing[2].exit_code() == 0
    accepted_count = racing[..2].count(turned => turned.exit_code() == 0)
    expect racing[..2].count(turned => turned.exit_code() == 2) == 2 - accepted_count
    expect racing.all(turned => turned.stderr().count("damaged") == 1)
    expect process.stderr().contains("pile north: stretch 1 of 2 done") == (accepted_count == 0)
    expect process.stderr().contains("pile south: stretch 1 of 2 done")
    expect saved_record().count(`{"type":"turning"`) == accepted_count + 1
  })
}

test "wherever a late turning is held up, no stretch is finished around it" with scenarios {
  set_time_limit(120s)
  with_yard(() => {
    command = "turned --record yard --pile north --at {Clock.now() + 2s}"
    _ = start_command("{brief} --turns 1")
    wait(5s)
    append_to_record("a note")
    wait(2950ms)

    // It may be held up before any of its operations on files, while the stretch is saved at 8 s.
    sim.set_max_delay(1s)
    var first = CommandResult {}
    simulate(only: [], () => { first = run_command(command) })
    wait(10s)
    expect first.exit_code is 0 | 2 and first.stderr.count("damaged") == 1

    // The same time is refused now just if it lies in a stretch.
    expect run_command(command).exit_code == first.exit_code
  })
}
