// Runs the program's commands as an operator would, and reads what they print.
import time
import server/scenarios { CommandResult, HostProcess, run_command, start_command, wait }
import ./records { record_if_any, write_record }

// A pile needs three slots of a minute each. A try times out after 10 s, and the next is 3 s later.
pub const usual = "run --record yard --piles piles.json --minimum 55 --hours 0.05 --slot 1m"

pub const once_turned = usual + " --turns 1"

// A pile needs two slots of four seconds each, which keeps long searches quick.
pub const brief = "run --record yard --piles piles.json --minimum 55 --hours 0.002 --slot 4s"

// Starts the worker, and returns once it has run for two slots and a half.
pub fn well_under_way() -> HostProcess {
  process = start_command(usual)
  wait(150s)
  process
}

pub fn stop(process: HostProcess) {
  process.signal(:term)
  expect process.wait_for_exit(1s) == 0
}

// Runs the worker for two slots and a half, stops it, and leaves it stopped for `downtime`.
pub fn run_and_stop(downtime: Duration) {
  process = start_command(usual)
  wait(150s)
  stop(process)
  wait(downtime)
}

// Leaves the worker stopped, with a stretch of three slots for each pile, and a slot to spare.
pub fn finish_first_stretch() {
  process = start_command(once_turned)
  wait(250s)
  stop(process)
}

// `wait` drops any part of a millisecond, and would otherwise return just before the moment.
pub fn wait_until(moment: Moment) { wait(moment - Clock.now().round_down(1ms)) }

// Checks that the running worker certifies north in `delay`, to within two seconds.
pub fn expect_north_in(delay: Duration, process: HostProcess) {
  wait(delay - 2s)
  expect not certified_in(process.stdout()).contains("north")
  wait(4s)
  expect certified_in(process.stdout()).contains("north")
}

pub fn turn_pile(name: Str, at: Str? = none) {
  option = if at is some(given) { " --at {given}" } else { "" }
  expect run_command("turned --record yard --pile {name}{option}")
    == CommandResult { stdout: "{name}: turning recorded\n" }
}

pub fn refusal(arguments: Str) -> Text {
  result = run_command(arguments)
  expect result.exit_code == 2 and result.stdout == ""
  result.stderr
}

// Returns why the time is refused, and checks that nothing is written.
pub fn refusal_of_time(name: Str, at: Str) -> Text {
  saved = record_if_any()
  message = refusal("turned --record yard --pile {name} --at {at}")
  expect record_if_any() == saved and message.contains("--at: ")
  message
}

// Runs `status` or `certified`.
pub fn report(name: Str) -> CommandResult { run_command("{name} --record yard") }

// Replaces the record, and then runs `status` or `certified`.
pub fn report_on(name: Str, record: Str) -> CommandResult {
  write_record(record)
  report(name)
}

// Returns the lines that `status` prints for the piles.
pub fn standings() -> List<Text> {
  result = report("status")
  expect result.exit_code == 0
  result.stdout.lines()[1..].map(line => copy line)
}

pub fn standings_since(began: Moment) -> List<Text> {
  standings().map(line => in_seconds(line, began))
}

// Returns the names of the piles that this output calls certified.
pub fn certified_in(output: Str) -> Text {
  output.lines().filter_map(line => line.words().first()).join(" ")
}

pub fn certified_on_record() -> Text {
  result = report("certified")
  expect result.exit_code == 0
  certified_in(result.stdout)
}

// Returns the times that each of the pile's certificates gives, in the order that they're printed.
pub fn certified_times(pile: Str) -> List<List<Moment>> {
  listing = report("certified").stdout
  listing.lines()
    .filter(line => line.starts_with(pile))
    .map(line => line.words().filter_map(time_in))
}

// Returns the text with each time in it replaced by the whole seconds since `began`.
pub fn in_seconds(text: Str, began: Moment) -> Text {
  words = text.words().map(word => match time_in(word) {
    some(at) => "{(at - began).seconds()}" + (word.cut('Z').1 else "")
    none => copy word
  })

  words.join(" ")
}

fn time_in(word: Str) -> Moment? { time.parse(word.trim_suffix(",")) }
