// Records that several scenes start from.
import ./sample_builder { Earlier, Sample, Terms, cold, hot, silent, turned }

// What a crash leaves of a slot's line.
pub const half_a_line = `{"type":"slot","fini`

// East is certified and has cooled since, two piles are heating, and west is cold.
pub fn four_piles() -> Sample {
  both: List<Text> = ["head", "tail"]
  var north = cold("north", "54.999").read_at(both), south = hot("south", since: "08:00")
  (east, west) = (hot("east", since: "08:00"), hot("west", since: "08:00"))
  var record = Sample.new("2027-01-04")
  for start in ["08:00", "08:10"] { record.add_slot(start, [north, south, east, west]) }

  north = hot("north", since: "08:20", celsius: "55").read_at(both)
  record.add_slot("08:20", [north, silent("south"), east.certified(), cold("west")])
  south = hot("south", since: "08:30")
  record.add_slot("08:30", [north, south, cold("east"), cold("west")])
  record
}

// East is certified, and then the terms and the piles change.
pub fn stricter_terms() -> Sample {
  east = hot("east", since: "08:00")
  var record = Sample.new("2027-01-04")
  for start in ["08:00", "08:10"] { record.add_slot(start, [east, hot("gone", since: "08:00")]) }
  record.add_slot("08:20", [east.certified(), cold("gone")])

  record.add_start("09:00", Terms { minimum: 60, required: 1h })
  for start in ["09:00", "09:10"] {
    record.add_slot(start, [hot("east", since: "09:00"), cold("a\nb", "59")])
  }

  record.add_slot("09:20", [hot("east", since: "09:00"), hot("a\nb", since: "09:20")])
  record
}

// North, south and west have a stretch from 8:00 to 8:30. South has stayed hot since, and the other
// three have streaks from 8:40.
pub fn reheated() -> Sample {
  south = hot("south", since: "08:00")
  var record = Sample.new("2026-11-02", Terms { turns: 1 })
  for start in ["08:00", "08:10", "08:20"] {
    record.add_slot(start, [
      hot("north", since: "08:00"),
      south,
      cold("east"),
      hot("west", since: "08:00"),
    ])
  }

  record.add_slot("08:30", [cold("north"), south, cold("east"), cold("west")])
  for start in ["08:40", "08:50"] {
    record.add_slot(start, [
      hot("north", since: "08:40"),
      south,
      hot("east", since: "08:40"),
      hot("west", since: "08:40"),
    ])
  }

  record
}

// North and south have a stretch from 8:00 to 8:30, and have stayed hot for a slot since.
pub fn ready_to_turn() -> Sample {
  var record = Sample.new("2026-11-02", Terms { turns: 1 })
  for start in ["08:00", "08:10", "08:20", "08:30"] {
    record.add_slot(start, [hot("north", since: "08:00"), hot("south", since: "08:00")])
  }

  record
}

// North has two of its three stretches, with a turning between them. South joins in the last slot.
pub fn two_stretches() -> Sample {
  terms = Terms { turns: 2 }
  var record = Sample.new("2026-11-02", terms)
  for start in ["08:00", "08:10", "08:20"] {
    record.add_slot(start, [hot("north", since: "08:00")])
  }

  record.add_turning("north", "08:35")
  record.add_slot("08:30", [turned("north", at: "08:35")])
  for start in ["08:40", "08:50", "09:00"] {
    record.add_slot(start, [hot("north", since: "08:40")])
  }

  record.add_start("09:10", terms)
  record.add_slot("09:10", [hot("north", since: "09:10"), hot("south", since: "09:10")])
  record
}

// North is certified at 9:10, through a turning, and then cools. South is in its second stretch.
pub fn cooled() -> Sample {
  var record = Sample.new("2026-11-02", Terms { turns: 1 })
  for start in ["08:00", "08:10", "08:20"] {
    record.add_slot(start, [hot("north", since: "08:00"), cold("south")])
  }

  (north, south) = (hot("north", since: "08:40"), hot("south", since: "08:30"))
  record.add_turning("north", "08:35")
  record.add_slot("08:30", [turned("north", at: "08:35"), south])
  for start in ["08:40", "08:50"] { record.add_slot(start, [north, south]) }

  first = Earlier { from: "08:00", to: "08:30", turned_at: "08:35" }
  record.add_turning("south", "09:05")
  record.add_slot("09:00", [north.certified(after: [first]), turned("south", at: "09:05")])
  for start in ["09:10", "09:20"] {
    record.add_slot(start, [cold("north"), hot("south", since: "09:10")])
  }

  record
}
