const noon = Moment.from_seconds(1_800_014_400)
const usual = Terms { minimum: 55, required: 20m, slot_length: 10m }

fn launch_at(at: Moment, terms: Terms = usual) -> Launch {
  piles = [Pile.new("north", ["head", "tail"]), Pile.new("south", ["core"])]
  Launch { terms, piles, at }
}

// Returns each of the pile's certificates as its start, its end and its credit.
fn stretches_of(pile: Str, slots: [SlotEntry]) -> List<(Moment, Moment, Duration)> {
  slots
    .flat_map(entry => entry.certificates)
    .filter(certificate => certificate.pile == pile)
    .map(certificate => (certificate.from, certificate.to, certificate.credit))
}

test "a certificate's stretch can span a restart, whose slot earns nothing" {
  var events = List<Event>()
  for index in 0..4 {
    start = noon + 10m * index
    events.push(:answer(1, 0, Reading { celsius: 60, at: start }))
    if index == 1 { events.push(:restart(start + 1m, launch_at(start + 2m))) }
    events.push(:look(start + 10m, none))
  }

  slots = record_after(launch_at(noon), events)
  expect stretches_of("south", slots) == [(noon, noon + 30m, 20m)]
  expect stretches_of("north", slots).is_empty()
}
