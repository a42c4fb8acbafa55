const noon = Moment.from_seconds(1_800_014_400)
const watched = Slot { start: noon, end: noon + 10m, is_watched: true }

// Returns the streak of a pile that had an hour's credit, after a slot with these readings.
fn streak_after(slot: Slot, readings: [Celsius?]) -> Streak? {
  probes = readings.map(reported => Probe {
    name: "probe",
    reading: reported.map(celsius => Reading { celsius, at: slot.start }),
  })

  pile = Pile { name: "north", probes, streak: Streak { since: noon - 1h, credit: 1h } }
  pile.judged(slot, 55, []).streak
}

test "a slot in which every probe is at least at the minimum extends the streak" {
  expect streak_after(watched, [55, 71.5]) == Streak { since: noon - 1h, credit: 70m }
}

test "one cold or missing reading breaks the streak, however hot the rest are" {
  slot = Slot { ..watched, is_watched: each(true, false) }
  expect streak_after(slot, [90, 54.999, 90]) is none
  expect streak_after(slot, [90, 90, none]) is none
}

test "a hot slot that wasn't watched throughout keeps the streak, and earns nothing" {
  slot = Slot { ..watched, is_watched: false }
  expect streak_after(slot, [60, 60]) == Streak { since: noon - 1h, credit: 1h }
}

test "a pile with no probes is never hot" { expect streak_after(watched, []) is none }
