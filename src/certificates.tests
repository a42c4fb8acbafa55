import ./pile { Reading, Streak }
import ./terms { Celsius }
import ./yard { Yard }

const noon = Moment.from_seconds(1_800_014_400)
const usual = Terms { minimum: 55, required: 30m, slot_length: 10m }

// Returns the slot that ends at noon, with one pile that has this much credit.
fn ending_with(credit: Duration, terms: Terms = usual, probes: [Text] = ["core"]) -> Finished {
  pile = Pile { ..Pile.new("north", probes), streak: Streak { since: noon - credit, credit } }
  Finished { terms, slot: terms.slot_at(noon - 10m), piles: [pile] }
}

fn due_unturned(finished: Finished, held: [Certificate]) -> List<Certificate> {
  due(finished, held, Progress.new())
}

test "a certificate is due at exactly the hours required" {
  expect due_unturned(ending_with(30m - 1ms), []).is_empty()
  expect due_unturned(ending_with(30m), []).map(certificate => certificate.summary()) == [
    "north is certified: at least 55 C for 0.5 h, from 2027-01-15T11:30:00.000Z to 2027-01-15T12:00:00.000Z, read every 600 s at core",
  ]
}

test "a pile is certified once, unless the terms or its probes change" {
  held = due_unturned(ending_with(30m), [])
  expect due_unturned(ending_with(40m), held).is_empty()
  expect due_unturned(ending_with(40m, terms: Terms { ..usual, minimum: 60 }), held).size == 1
  expect due_unturned(ending_with(40m, probes: ["core", "tail"]), held).size == 1
}

// What a probe does in one slot. Most are hot, so that streaks are often long enough.
table Behavior  | celsius: Celsius | delay: Duration | counts: Bool {
  hot           | 70               | 0s              | true
  at_minimum    | 55               | 1s              | true
  just_in_time  | 70               | 599_999ms       | true
  just_too_late | 70               | 10m             | false
  cold          | 54.999           | 0s              | false
}

type Minutes = Int where 1 <= it <= 45

test "a pile is certified at the end of its first long enough stretch, and never otherwise" (
  slots: List<[Behavior; 2]>,
  minutes: Minutes,
) {
  terms = Terms { ..usual, required: 1m * minutes }
  var yard = Yard.new(terms, [Pile.new("north", ["head", "tail"])], noon)
  var held = List<Certificate>()
  for index, behaviors in slots {
    start = noon + 10m * index
    for probe_index, behavior in behaviors {
      yard.accept(0, probe_index, Reading { celsius: behavior.celsius, at: start + behavior.delay })
    }

    finished = yard.advance(start + 10m) else panic("the slot is over")
    held.append(due_unturned(finished, held))
  }

  // The model looks at every window of the right length.
  length = minutes.ceil_div(10)
  var expected = List<(Moment, Moment)>()
  for end in length..=slots.size {
    if slots[end - length..end].all(behaviors => behaviors.all(behavior => behavior.counts)) {
      expected.push((noon + 10m * (end - length), noon + 10m * end))
      break
    }
  }

  expect held.map(certificate => certificate.last).map(last => (last.from, last.to)) == expected
}

test "a pile's name can't start a line of its own, or reach the terminal" {
  at = Moment.from_seconds(0)
  terms = Terms { minimum: 55, required: 1h, slot_length: 1h }
  pile = "north{each("\n", "\r", "\u{1b}")}south"
  last = Stretch { from: at, to: at + 1h, credit: 1h }
  certificate = Certificate { pile, probes: ["core"], terms, last }
  expect certificate.summary().starts_with("north\u{fffd}south is certified: ")
}

table ProbeName | text: Str   | printed: Str {
  head          | "head"      | "head"
  spaced        | "far end"   | "far end"
  accented      | "cœur"      | "cœur"
  two_lines     | "a\nb"      | "a\u{fffd}b"
  escape        | "\u{1b}[2K" | "\u{fffd}[2K"
}

type ProbeNames = List<ProbeName> where it.size > 0
type Milliseconds = Int where 1 <= it <= 1_000_000_000_000

test "an inspector can read back the exact slot length and every probe" (
  length: Milliseconds,
  names: ProbeNames,
) {
  terms = Terms { ..usual, slot_length: Duration.from_ms(length) }
  probes: List<Text> = names.map(name => copy name.text)
  summary = due_unturned(ending_with(30m, terms, probes), [])[0].summary()
  (seconds, listed) = (summary.cut_text(", read every ").1 else "").cut_text(" s at ")
  (whole, fraction) = seconds.cut('.')
  expect whole.to_int() == length / 1000
  expect (fraction else "").pad_end(3, '0').to_int() == length % 1000
  expect not seconds.ends_with(".") and not (fraction else "").ends_with("0")
  expect (listed else "").split_text(", ").list() == names.map(name => name.printed)
}
