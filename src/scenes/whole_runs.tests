// Generated runs of the worker, which are compared with the plain model in model.tests.
import sim
import server/scenarios { FakeResponse, HostProcess, Peers, power_loss, start_command, wait }
import ./helpers/commands {
  brief, certified_in, certified_on_record, certified_times, refusal_of_time, standings_since, stop,
  turn_pile, wait_until,
}
import ./helpers/records { saved_lines, saved_slot_count }
import ./helpers/sample_builder { cold, hot, silent }
import ./helpers/thermometers { Thermometers, reads }
import /src/main { restart_machine, with_yard }
import /src/model { Lateness, Phase, PlayedSlot, Upset, first_stretch, is_in_stretch, milestones }

with scenarios, Peers = Thermometers.new()

// What the probe `tail` does in one slot.
table ProbeBehavior | is_hot: Bool {
  hot               | true
  slow              | true
  retried           | true
  garbled_first     | true
  too_hot_first     | true
  cold              | false
  too_hot           | false
  silent            | false
}

fn ProbeBehavior.answers(self) -> List<FakeResponse> {
  match self {
    :hot => [reads("55")]
    :slow => [reads("70", after: 500ms)]
    :retried => [reads("20", after: 1500ms), reads("70")]
    :garbled_first => [reads("7O"), reads("70")]
    :too_hot_first => [reads("850"), reads("100")]
    :cold => [reads("54.9999"), reads("70")]
    :too_hot => List.filled(24, reads("100.001"))
    :silent => List.filled(12, reads("70", after: 4s))
  }
}

type ProbeBehaviors = List<ProbeBehavior> where it.size <= 7

test "the worker agrees with a plain reading of the spec" (behaviors: ProbeBehaviors) {
  set_time_limit(120s)
  sim.set_max_delay(0ms)
  with_yard(() => {
    process = start_command(brief)
    for behavior in behaviors {
      Peers.forget_scripts()
      Peers.script("tail", behavior.answers())
      wait(if Peers.asked.is_empty() { 3900ms } else { 4s })
    }

    wait(200ms)
    stop(process)
    has_stretch =
      behaviors.map(behavior => if behavior.is_hot { "H" } else { "-" }).join("").contains("HH")
    expect certified_in(process.stdout()).contains("north") == has_stretch
    expect saved_slot_count() == behaviors.size
  })
}

// A pile needs two slots of 20 s each, which are long enough to hold a pause that's noticed.
const roomy =
  "run --record yard --piles piles.json --minimum 55 --hours 0.01 --slot 20s --timeout 1s"

// One slot of a run. During the upset, north may be turned, or else have a turning entered late.
data Step {
  behavior: ProbeBehavior,
  upset: Upset,
  is_turned: Bool = false,
  lateness: Lateness? = none,
}

// Plays a slot for each step. Returns the slots as north went through them, and the log.
fn play(turns: Int, steps: [Step], began: Moment) -> (List<PlayedSlot>, Text) {
  command = "{roomy} --turns {turns}"
  var process = start_command(command), start = began, north = List<PlayedSlot>()
  var earlier_log = ""
  for step in steps {
    (behavior, upset) = (step.behavior, step.upset)

    // A silent probe is tried every 2 s. The worker comes back on an odd second, so that no try
    // falls between this change of script and the end of the last slot.
    Peers.forget_scripts()
    Peers.script("tail", behavior.answers())
    if north.last() is some(previous) and previous.upset.length != :within_slot {
      wait_until(if previous.upset.length == :into_next_slot { start + 3s } else { start })
      bring_back(edit process, edit earlier_log, previous.upset, command)
    }

    wait_until(start + 7500ms)
    interrupt(process, upset)
    var turned_at: Moment? = none
    if step.is_turned and saved_slot_count() > 0 {
      wait_until(start + 8s)
      turned_at = start + 8s
      turn_pile("north")
    } else if step.lateness is some(halves) {
      // The half second allows for the time that a worker takes to start.
      at = start + 500ms - 10s * halves
      if is_in_stretch(at, milestones(north, 2, 20s, turns)) {
        expect refusal_of_time("north", "{at}").contains("finished stretch")
      } else {
        turned_at = at
        turn_pile("north", at: "{at}")
      }
    }

    north.push(PlayedSlot { start, is_hot: behavior.is_hot, upset, turned_at })
    if upset.length == :within_slot {
      wait_until(start + 13s)
      bring_back(edit process, edit earlier_log, upset, command)
    }

    start += if upset.ends_slot() {
      9s
    } else if upset.length == :past_next_slot {
      41s
    } else {
      20s
    }

    wait_until(start - 500ms)
  }

  wait(1s)
  (north, earlier_log + process.stderr())
}

fn interrupt(process: HostProcess, upset: Upset) {
  if upset is :crash {
    power_loss()
  } else if upset.is_stop {
    stop(process)
    if upset is :reboot { restart_machine() }
  } else if upset.length is not none {
    process.signal(:stop)
  }
}

// Adds the log of a process that has ended to `earlier_log`.
fn bring_back(edit process: HostProcess, edit earlier_log: Text, upset: Upset, command: Str) {
  if upset is :crash or upset.is_stop {
    earlier_log += process.stderr()
    process = start_command(command)
  } else if upset.length is not none {
    process.signal(:cont)
  }
}

// Whole seconds leave out the few milliseconds that a worker takes to start.
fn seconds_since(began: Moment, times: [Moment]) -> List<Int> {
  times.map(at => (at - began).seconds())
}

fn certified_seconds(pile: Str, began: Moment) -> List<List<Int>> {
  certified_times(pile).map(times => seconds_since(began, times))
}

type Steps = List<(ProbeBehavior, Upset)> where it.size <= 8

test "through stops, pauses, crashes and reboots, the worker agrees with the model" (steps: Steps) {
  set_time_limit(120s)
  sim.set_max_delay(0ms)
  with_yard(() => {
    began = Clock.now().round_down(1ms)
    (north, log) = play(0, steps.map(((behavior, upset)) => Step { behavior, upset }), began)
    south = north.map(slot => PlayedSlot { ..slot, is_hot: true })
    for (pile, played) in [("north", north), ("south", south)] {
      expect certified_seconds(pile, began) == match first_stretch(played, 2, 20s) {
        some((from, to)) => [seconds_since(began, [from, to])]
        none => []
      }
    }

    expect_each_break_logged(log)
  })
}

// Checks that the log has one line for each cold or missing reading in the saved slots.
fn expect_each_break_logged(log: Str) {
  slots = saved_lines().filter(line => line.starts_with(`{"type":"slot"`)).join("\n")
  expect log.count("tail is cold") == slots.count(`"celsius":54.999`)
  for probe in ["head", "tail", "core"] {
    expect log.count("no reading from {probe}") == slots.count("\{\"name\":\"{probe}\"\}")
  }
}

type Phases = List<Phase> where it.size <= 8

test "through turnings, the certificates, the log and the status agree with the model" (
  phases: Phases,
  is_turned_twice: Bool,
) {
  set_time_limit(120s)
  compare_with_model(phases.map(phase => (phase, none)), is_turned_twice)
}

type LatePhases = List<(Phase, Lateness?)> where it.size <= 8

test "late turnings agree with the model, and just those inside a stretch are refused" (
  phases: LatePhases,
  is_turned_twice: Bool,
) {
  set_time_limit(120s)
  compare_with_model(phases, is_turned_twice)
}

fn compare_with_model(phases: [(Phase, Lateness?)], is_turned_twice: Bool) {
  sim.set_max_delay(0ms)
  with_yard(() => {
    middle = phases.map(((phase, lateness)) => Step {
      behavior: if phase.is_hot { :hot } else { :cold },
      upset: phase.upset,
      is_turned: phase.is_turned,
      lateness,
    })

    // The first stretch is a given, and the last is likely, so that many runs reach a certificate.
    stretch_of_heat = List.filled(2, Step { behavior: :hot, upset: :calm })
    steps = stretch_of_heat + middle + stretch_of_heat
    (turns, began) = (if is_turned_twice { 2 } else { 1 }, Clock.now().round_down(1ms))
    (north, log) = play(turns, steps, began)

    times = milestones(north, 2, 20s, turns)
    is_certified = times.size == 3 * turns + 2
    expect certified_on_record() == if is_certified { "north" } else { "" }
    expect certified_seconds("north", began)
      == if is_certified { [seconds_since(began, times)] } else { [] }

    stretch = "north: stretch {times.size / 3 + 1} of {turns + 1}"
    standing = standings_since(began)[0]
    if is_certified {
      expect standing == "north: certified on {(times[times.size - 1] - began).seconds()}"
    } else if times.size % 3 == 2 {
      expect standing == "{stretch} done, ready to turn"
    } else {
      expect standing.starts_with("{stretch}, ")
    }

    expect log.count("pile north: stretch") == min((times.size + 1) / 3, turns)
    expect log.count("pile south: stretch") == 1
  })
}
