import ./model { Lateness, Phase, PlayedSlot, Upset, first_stretch, is_in_stretch, milestones }

const noon = Moment.from_seconds(1_800_014_400)
const usual = Terms { minimum: 55, required: 20m, slot_length: 10m }

fn machine_at(clock: Moment, boot: Str = "b") -> MachineTime {
  MachineTime { clock, boot, uptime: clock - noon }
}

fn launch_at(at: Moment, terms: Terms = usual, boot: Str = "b") -> Launch {
  piles = [Pile.new("north", ["head", "tail"]), Pile.new("south", ["core"])]
  Launch { terms, piles, at: machine_at(at, boot) }
}

fn restart(stopped_at: Moment, boot: Str, launch: Launch) -> Event {
  :restart(machine_at(stopped_at, boot), launch)
}

fn look_at(now: Moment) -> Event { :look(now, none, now) }

// Returns each of the pile's certificates as its start, its end and its credit.
fn stretches_of(pile: Str, slots: [SlotEntry]) -> List<(Moment, Moment, Duration)> {
  slots
    .flat_map(entry => entry.certificates)
    .filter(certificate => certificate.pile == pile)
    .map(certificate => certificate.last)
    .map(last => (last.from, last.to, last.credit))
}

test "a certificate's stretch can span a restart, whose slot earns nothing" {
  var events = List<Event>()
  for index in 0..4 {
    start = noon + 10m * index
    events.push(:answer(1, 0, Reading { celsius: 60, at: start }))
    if index == 1 { events.push(restart(start + 1m, "b", launch_at(start + 2m))) }

    events.push(look_at(start + 10m))
  }

  slots = record_after(launch_at(noon), events)
  expect stretches_of("south", slots) == [(noon, noon + 30m, 20m)]
  expect stretches_of("north", slots).is_empty()
}

test "a slot that began during a stop earns nothing, though no lapse is reported" {
  yard = Yard.new(usual, [Pile.new("south", ["core"])], noon)
  history = History { stop: Stop { at: noon + 9m, boot: "b", uptime: 9m, yard } }
  var certifier = Certifier.start(usual, yard.piles, history, machine_at(noon + 15m))
  for now in [noon + each(10m, 15m), noon + 20m] {
    expect certifier.move_on(now, none, now) is some(entry) and not entry.finished.slot.is_watched
  }

  expect certifier.yard.slot.is_watched
}

// What the probe `tail` answers before a slot's upset, and after it.
table Answers   | early: Celsius? | late: Celsius? | is_hot: Bool {
  hot           | 70              | none           | true
  at_minimum    | 55              | none           | true
  hot_then_cold | 70              | 20             | true
  only_late     | none            | 70             | true
  cold_then_hot | 54.999          | 70             | false
  silent        | none            | none           | false
}

type Minutes = Int where 1 <= it <= 35

// Adds one slot's events, and returns when the next slot starts.
fn play(
  edit events: List<Event>,
  edit boot: Text,
  start: Moment,
  answers: Answers,
  upset: Upset,
  terms: Terms,
) -> Moment {
  for (pile_index, probe_index, reported) in [
    (0, 0, some(60)),
    (0, 1, answers.early),
    (1, 0, some(60)),
  ] {
    if reported is some(celsius) {
      events.push(:answer(pile_index, probe_index, Reading { celsius, at: start + 2m }))
    }
  }

  if upset.length is some(:within_slot) {
    events.push(absence(upset, start + 3m, start + 4m, terms, boot))
  }

  if answers.late is some(celsius) {
    events.push(:answer(0, 1, Reading { celsius, at: start + 5m }))
  }

  if upset.ends_slot() {
    stopped_in = boot
    boot += "b"
    launch = launch_at(start + 7m, terms, boot)
    events.push(
      if upset is :crash { :crash(0, launch) } else { restart(start + 6m, stopped_in, launch) }
    )
    return start + 7m
  }

  match upset.length {
    none | some(:within_slot) => events.push(look_at(start + 10m))
    some(:into_next_slot) => events.push(absence(upset, start + 6m, start + 11m, terms, boot))
    some(:past_next_slot) => {
      events.push(absence(upset, start + 6m, start + 20m, terms, boot))
      return start + 20m
    }
  }

  start + 10m
}

fn absence(upset: Upset, from: Moment, to: Moment, terms: Terms, boot: Str) -> Event {
  if upset.is_stop {
    restart(from, boot, launch_at(to, terms, boot))
  } else {
    :look(to, :absence, to)
  }
}

test "through stops, pauses, crashes and reboots, each pile is certified just when the model says" (
  steps: List<(Answers, Upset)>,
  minutes: Minutes,
) {
  terms = Terms { ..usual, required: 1m * minutes }
  var events = List<Event>(), north = List<PlayedSlot>(), start = noon, boot = "b"
  for (answers, upset) in steps {
    north.push(PlayedSlot { start, is_hot: answers.is_hot, upset })
    start = play(edit events, edit boot, start, answers, upset, terms)
  }

  slots = record_after(launch_at(noon, terms), events)
  south = north.map(slot => PlayedSlot { ..slot, is_hot: true })
  needed = minutes.ceil_div(10)
  for (pile, played) in [("north", north), ("south", south)] {
    expect stretches_of(pile, slots) == match first_stretch(played, needed, 10m) {
      some((from, to)) => [(from, to, 10m * needed)]
      none => []
    }
  }
}

// Returns a slot in which every probe is hot, and which is saved `delay` after its end.
fn hot_slot(start: Moment, delay: Duration = 0s) -> List<Event> {
  reading = Reading { celsius: 60, at: start }
  end = start + 10m
  [
    :answer(0, 0, reading),
    :answer(0, 1, reading),
    :answer(1, 0, reading),
    :look(end, none, end + delay),
  ]
}

fn north_turned(at: Moment) -> List<Event> { [:turning(Turning { pile: "north", at })] }

// Returns the pile's credit at the end of each slot, in minutes.
fn credits_of(pile_index: Size, events: [Event]) -> List<Int> {
  record_after(launch_at(noon), events).map(entry => entry.finished.piles[pile_index].credit() / 1m)
}

test "a turning costs its own pile its streak, and the slot that it's dated in" {
  (at, expected) = each(
    (noon + 10m, [10, 0, 10, 20]),
    (noon + 20m - 1ms, [10, 0, 10, 20]),
    (noon + 20m, [10, 20, 0, 10]),
    (noon + 20m + 30s, [10, 20, 0, 10]),

    // The clock was wrong, and has been put right.
    (noon - 1h, [10, 0, 10, 20]),
    (noon + 24h * 365 * 100, [10, 0, 10, 20]),
  )

  // The second slot is saved late, after the turning.
  events = hot_slot(noon)
    + north_turned(at)
    + hot_slot(noon + 10m, delay: 30s)
    + hot_slot(noon + 20m)
    + hot_slot(noon + 30m)
  expect credits_of(0, events) == expected and credits_of(1, events) == [10, 20, 30, 40]
}

test "a turning from before the worker started costs no slot" {
  expect credits_of(0, north_turned(noon - 1ms) + hot_slot(noon)) == [10]
  expect credits_of(0, north_turned(noon) + hot_slot(noon)) == [0]
}

fn north_turned_late(at: Moment, entered_at: Moment) -> List<Event> {
  [:turning(Turning { pile: "north", at, entered_at })]
}

test "a turning that's entered late costs a streak and the open slot only if that began by then" {
  (at, expected) = each(
    (noon - 1h, [10, 20, 30, 40]),
    (noon - 1ms, [10, 20, 30, 40]),
    (noon, [10, 20, 0, 10]),
    (noon + 20m - 1ms, [10, 20, 0, 10]),
    (noon + 25m, [10, 20, 0, 10]),
  )

  events = hot_slot(noon)
    + hot_slot(noon + 10m)
    + north_turned_late(at, noon + 25m)
    + hot_slot(noon + 20m)
    + hot_slot(noon + 30m)
  expect credits_of(0, events) == expected and credits_of(1, events) == [10, 20, 30, 40]
}

test "with no streak, a late turning costs the open slot only if it's dated in it" {
  expect credits_of(0, north_turned_late(noon - 1ms, noon + 1m) + hot_slot(noon)) == [10]
  expect credits_of(0, north_turned_late(noon, noon + 1m) + hot_slot(noon)) == [0]
}

type FewTurns = Int where 0 <= it <= 3

test "through turnings, a certificate has just the times that the model gives" (
  phases: List<Phase>,
  turns: FewTurns,
) {
  compare_with_model(phases.map(phase => (phase, none)), turns)
}

test "through late turnings, a certificate has just the times that the model gives" (
  steps: List<(Phase, Lateness?)>,
  turns: FewTurns,
) {
  compare_with_model(steps, turns)
}

// A step's lateness is that of a turning that's entered in its slot, if the phase has none.
fn compare_with_model(steps: [(Phase, Lateness?)], turns: FewTurns) {
  terms = Terms { ..usual, turns }
  var events = List<Event>(), north = List<PlayedSlot>(), start = noon, boot = "b"
  for (phase, lateness) in steps {
    var turned_at: Moment? = none
    if phase.is_turned {
      turned_at = start + 1m
      events.append(north_turned(start + 1m))
    } else if lateness.map(halves => start - 5m * halves) is some(at)
        and not is_in_stretch(at, milestones(north, 2, 10m, turns)) {
      turned_at = at
      events.append(north_turned_late(at, start + 1m))
    }

    north.push(PlayedSlot { start, is_hot: phase.is_hot, upset: phase.upset, turned_at })
    start = play(
      edit events,
      edit boot,
      start,
      if phase.is_hot { :hot } else { :silent },
      phase.upset,
      terms,
    )
  }

  held = record_after(launch_at(noon, terms), events).flat_map(entry => entry.certificates)
  south = north.map(slot => PlayedSlot { ..slot, is_hot: true, turned_at: none })
  for (pile, played) in [("north", north), ("south", south)] {
    times = milestones(played, 2, 10m, turns)
    given = held.filter(certificate => certificate.pile == pile).map(times_in)
    expect given == if times.size == 3 * turns + 2 { [times] } else { [] }
  }
}

fn times_in(certificate: Certificate) -> List<Moment> {
  var times = List<Moment>()
  for earlier in certificate.earlier {
    times.extend([earlier.stretch.from, earlier.stretch.to, earlier.turned_at])
  }

  times + [certificate.last.from, certificate.last.to]
}
