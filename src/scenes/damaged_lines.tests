// Lines of the record that are lost, damaged or still being saved.
import io
import server/scenarios {
  CommandResult, Peers, main_host, run_command, set_disk_fault, start_command, wait,
}
import ./helpers/commands {
  certified_on_record, expect_north_in, finish_first_stretch, once_turned, report_on, run_and_stop,
  standings, standings_since, stop, turn_pile, usual,
}
import ./helpers/records { record_file, saved_lines, saved_record, write_record }
import ./helpers/sample_builder { Sample, Terms, cold, hot }
import ./helpers/samples
import ./helpers/thermometers { Thermometers, reads }
import /src/main { with_reheated_yard, with_yard }

with scenarios, Peers = Thermometers.new()

test "half a line in the record is reported, and loses nothing else" {
  with_yard(() => {
    write_record(samples.half_a_line)
    process = start_command(usual)
    expect_north_in(3m, process)
    expect process.stderr() == "line 1 of the record is damaged, and is skipped\n"
    expect certified_on_record() == "north south"
  })
}

test "a crash breaks the streak, even if the only line that its run left is damaged" {
  with_yard(() => {
    run_and_stop(10s)
    write_record(saved_record() + `{"type":"sta`)
    expect_north_in(3m, start_command(usual))
  })
}

test "a streak doesn't go on if its slots were trimmed away during the stop" {
  with_yard(() => {
    run_and_stop(10s)
    write_record(saved_lines().last_items(1).join("") + "\n")
    expect_north_in(20s + 3m, start_command(usual))
  })
}

test "whichever lines are lost or damaged, a streak goes on just if its slots are left" {
  set_time_limit(120s)
  with_yard(() => {
    // North is cold in the first slot, so its streak rests on the next two, and south's on all
    // three.
    Peers.script("tail", [reads("20")])
    longer = usual.replace("0.05", "1")
    first = start_command(longer)
    wait(210s)
    stop(first)

    // The record has a start, the three slots and a stop.
    is_kept = [each(true, false), each(true, false), each(true, false), each(true, false), true]
    in_place = each("", "\{\"type\":\"sl\n")
    var edited = ""
    for index, line in saved_lines() {
      edited += if is_kept[index] { "{line}\n" } else { in_place }
    }

    write_record(edited)
    process = start_command(longer)
    wait(1s)
    north = if is_kept[2] and is_kept[3] { "0.0333" } else { "0" }
    south = if is_kept[1] and is_kept[2] and is_kept[3] { "0.05" } else { "0" }
    expect process.stderr().contains("pile north: goes on with {north} h")
    expect process.stderr().contains("pile south: goes on with {south} h")
  })
}

test "status shows no credit for a streak that rests on a lost slot" {
  with_yard(() => {
    north = hot("north", since: "08:00")
    var record = Sample.new("2026-11-02", Terms { required: 1h })
    record.add_slot("08:00", [north, cold("south", "30")])
    for start in ["08:20", "08:30"] {
      record.add_slot(start, [north, hot("south", since: "08:20")])
    }

    expect report_on("status", record.text()) == CommandResult {
      stdout: """
        as of 2026-11-02T08:40:00.000Z
        north: stretch 1 of 1, 0 of 1 h
        south: stretch 1 of 1, 0.3333 of 1 h

        """,
    }
  })
}

test "a stretch counts just while its slots are on record, and a turning while its line is" {
  set_time_limit(120s)
  with_yard(() => {
    finish_first_stretch()
    turn_pile("north")

    // The record has a start, four slots, a stop and the turning.
    (lost, in_place) = (each(0..7), each("", "\{\"type\":\"sl\n"))
    var edited = ""
    for index, line in saved_lines() {
      edited += if index == lost { in_place } else { "{line}\n" }
    }

    write_record(edited)
    expect standings()[0] == match lost {
      1..=3 => "north: stretch 1 of 2, 0 of 0.05 h"
      6 => "north: stretch 1 of 2 done, ready to turn"
      else => "north: stretch 2 of 2, 0 of 0.05 h"
    }

    expect standings()[1].ends_with("ready to turn") == (lost is not 1..=3)
    wait(1h)
    _ = start_command(once_turned)
    wait(10m)
    expect certified_on_record() == if lost is 1..=3 | 6 { "" } else { "north" }
  })
}

test "a certified pile isn't called ready to turn, even once its first stretch is lost" {
  with_yard(() => {
    began = Clock.now().round_down(1ms)
    first = start_command(once_turned)
    wait(190s)
    turn_pile("north")
    expect_north_in(230s, first)
    stop(first)
    write_record(saved_lines().last_items(2).join("\n") + "\n")

    process = start_command(once_turned)
    wait(5m)
    expect process.stdout() == "" and not process.stderr().contains("pile north: stretch")
    expect standings_since(began)
      == ["north: certified on 420", "south: stretch 1 of 2 done, ready to turn"]
  })
}

test "half a turning after a stop breaks no streak, but a whole one that's garbled breaks all" {
  with_yard(() => {
    run_and_stop(10s)
    turn_pile("north")
    saved = saved_record()
    is_cut_off = each(true, false)
    write_record(
      if is_cut_off {
        saved.first_bytes(saved.size - 20)
      } else {
        saved.replace(`"pile":"north"`, "####")
      }
    )
    expect_north_in(if is_cut_off { 80s } else { 3m }, start_command(usual))
  })
}

test "half a late turning after a stop breaks no streak, and nor does one that can't be saved" {
  with_yard(() => {
    began = Clock.now()
    run_and_stop(10s)
    if each(true, false) {
      turn_pile("north", at: "{began + 1m}")
      saved = saved_record()
      write_record(saved.first_bytes(saved.size - each(2, 20, 42)))
    } else {
      set_disk_fault(each(:full, :error), checks_next_run: false)
      result = run_command("turned --record yard --pile north --at {began + 1m}")
      expect result.exit_code == 1 and result.stdout == ""
      set_disk_fault(:ok)
    }

    expect_north_in(80s, start_command(usual))
  })
}

// What becomes of a save that has written only part of its line.
type Sequel = finished | taken_back | crashed

// Starts the command while a save has written just `written` of `line`. The sequel comes after 3 s.
fn run_during_save(command: Str, line: Str, written: Size, sequel: Sequel) -> CommandResult {
  var hold = main_host().run_function(() => io.open_appender(record_file) catch e { panic("{e}") })
  size = hold.size
  main_host().run_function(() => hold.add(line.bytes[..written]) catch e { panic("{e}") })
  process = start_command(command)
  wait(3s)
  main_host()
    .run_function(
      () => match sequel {
        :finished => hold.add(line.bytes[written..])
        :taken_back => hold.cut_to(size)
        :crashed => {}
      } catch e {
        panic("{e}")
      }
    )

  _ = take hold
  exit_code = process.wait_for_exit(1s) else panic("the record is free")
  CommandResult { exit_code, stdout: process.stdout(), stderr: process.stderr() }
}

const readers: List<Text> = [
  "status --record yard",
  "certified --record yard",
  "turned --record yard --pile south",
  "turned --record yard --pile south --at 2026-11-02T08:35:00Z",
]

test "a line that's still being saved isn't called damaged" {
  with_reheated_yard(() => {
    sample = samples.reheated()
    write_record(sample.until("08:50"))
    result = run_during_save(each(readers), sample.line_saved_at("09:00"), 100, :finished)
    expect result.exit_code == 0 and result.stderr == ""
  })
}

test "wherever a save has got to, each command reports just the lines that a crash cut off" (
  drawn: u16,
  sequel: Sequel,
  has_crashed_before: Bool,
) {
  set_time_limit(120s)
  with_reheated_yard(() => {
    // The line has north's certificate. If there's been a crash, the save first ends what that
    // left.
    sample = samples.cooled()
    saved = sample.until("09:05") + if has_crashed_before { `{"type":"sl` } else { "" }
    lead = if has_crashed_before { "\n" } else { "" }
    line = lead + sample.line_saved_at("09:10")
    written = each(Int(drawn) % line.size, line.size - 1)
    is_cut_off = sequel is :crashed and lead.size < written < line.size - 1
    left = match sequel {
      :finished => saved + line
      :taken_back => copy saved
      :crashed => saved + line.first_bytes(written)
    }

    for command in readers {
      answers = [saved, saved + line, left].map(record => {
        write_record(record)
        run_command(command)
      })

      write_record(saved)
      result = run_during_save(command, line, written, sequel)
      expect result.stderr.count("damaged")
        == [has_crashed_before, is_cut_off].count(is_so => is_so)

      // The answer is that of a quiet record, from before, during or after the save.
      expect answers.has(result)
    }
  })
}

test "status and certified don't wait for a locked record whose last line is whole" {
  with_reheated_yard(() => {
    _lock = main_host().run_function(() => io.lock(record_file) catch e { panic("{e}") })
    expect start_command(each(readers[..2])).wait_for_exit(1s) == 0
  })
}
