import ./terms { Celsius }

const noon = Moment.from_seconds(1_800_014_400)
const usual = Terms { minimum: 55, required: 30m, slot_length: 10m }

fn two_piles() -> List<Pile> {
  [Pile.new("north", ["head", "tail"]), Pile.new("south", ["core"])]
}

fn Yard.report_all(edit self, celsius: Celsius, at: Moment) {
  for (pile_index, probe_index) in [(0, 0), (0, 1), (1, 0)] {
    @accept(pile_index, probe_index, Reading { celsius, at })
  }
}

fn Yard.credits(self) -> List<Duration> { @piles.map(pile => pile.credit()) }

// Returns a yard at 12:10, whose piles have each had one hot slot.
fn after_one_hot_slot() -> Yard {
  var yard = Yard.new(usual, two_piles(), noon)
  yard.report_all(60, noon)
  _ = yard.advance(noon + 10m)
  yard
}

test "a slot earns nothing until it's over" {
  var yard = Yard.new(usual, two_piles(), noon)
  yard.report_all(60, noon)
  expect yard.advance(noon + 10m - 1ms) is none and yard.credits() == [0s, 0s]
  expect yard.advance(noon + 10m) is not none and yard.credits() == [10m, 10m]
}

test "a cold reading breaks only its own pile's streak, and a later one can't replace it" {
  var yard = after_one_hot_slot()
  yard.accept(0, 1, Reading { celsius: 40, at: noon + 10m })
  yard.report_all(60, noon + 11m)
  _ = yard.advance(noon + 20m)
  expect yard.credits() == [0s, 20m]
}

test "an answer at the slot's very end counts neither for it nor for the next" {
  var yard = Yard.new(usual, two_piles(), noon)
  yard.report_all(60, noon + 10m)
  _ = yard.advance(noon + 10m)
  expect yard.credits() == [0s, 0s]
  _ = yard.advance(noon + 20m)
  expect yard.credits() == [0s, 0s]
}

test "slots stay back to back when their end is noticed late" {
  var yard = after_one_hot_slot()
  _ = yard.advance(noon + 20m + 300ms)
  expect yard.slot == Slot { start: noon + 20m, end: noon + 30m, is_watched: true }
}

test "a slot that passes unseen breaks every streak, after the one before it is judged" {
  var yard = after_one_hot_slot()
  yard.report_all(60, noon + 10m)
  expect yard.advance(noon + 30m) is some(finished) and finished.piles[0].credit() == 20m
  expect yard.credits() == [0s, 0s] and yard.slot.start == noon + 30m
}
