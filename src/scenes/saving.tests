// The worker's saves, on a disk that's slow or failing, and to a record that others touch.
import io
import sim
import server/scenarios {
  Peers, main_host, power_loss, read_file, remove_file, set_disk_fault, start_command, wait,
}
import ./helpers/commands {
  brief, certified_in, certified_on_record, expect_north_in, report, stop, usual, well_under_way,
}
import ./helpers/records { record_file, record_if_any, saved_slot_count }
import ./helpers/thermometers { Thermometers, reads }
import /src/main { with_yard }

with scenarios, Peers = Thermometers.new()

test "a certificate outlasts a power cut and a cold pile, and isn't given again" {
  with_yard(() => {
    expect_north_in(3m, start_command(usual))
    power_loss()
    Peers.script("tail", [reads("20")])
    process = start_command(usual)
    wait(5m)
    expect process.stdout() == "" and certified_on_record() == "north south"
  })
}

test "of two workers that start on one record, only one runs" {
  with_yard(() => {
    processes = [start_command(usual), start_command(usual)]
    wait(182s)
    refused = processes.filter(process => process.exit_code() == 1)
    expect refused.size == 1 and refused[0].stderr().contains("another worker is using")
    expect saved_slot_count() == 3 and certified_on_record() == "north south"
  })
}

test "a closed output ends the worker with 141, and loses no certificate" {
  with_yard(() => {
    process = start_command(usual)
    process.close_output()
    expect process.wait_for_exit(4m) == 141 and certified_on_record() == "north south"
  })
}

test "a disk that hangs for a while delays no probe" {
  with_yard(() => {
    Peers.script("tail", [reads("60"), reads("60", after: 1h)])
    process = start_command(usual)
    wait(59s)
    set_disk_fault(:stalled("yard"))
    wait(21s)
    expect Peers.asked.size == 3 * 2 + 1
    set_disk_fault(:ok)
    expect_north_in(100s, process)
  })
}

test "a disk that hangs for good can't hold up a stop for more than ten seconds" {
  with_yard(() => {
    process = start_command(usual)
    wait(59s)
    set_disk_fault(:stalled("yard"))
    wait(2s)
    process.signal(:term)
    expect process.wait_for_exit(11s) == 143
  })
}

test "on a slow disk, a stop waits for the finished slots" {
  with_yard(() => {
    process = start_command(usual)
    wait(30s)
    set_disk_fault(:slow(2s))
    wait(150s + 500ms)
    expect Peers.asked.size == 3 * 4 and process.stdout() == ""
    process.signal(:term)
    expect process.wait_for_exit(4s) == 0  // Two saves have a sync each.
    power_loss()
    expect saved_slot_count() == 3 and certified_on_record() == "north south"
  })
}

test "a worker that can't save says so and exits, and announces nothing" {
  with_yard(() => {
    process = start_command(usual)
    wait(150s)
    set_disk_fault(each(:full, :error, :stalled("yard")), checks_next_run: false)
    expect process.wait_for_exit(2m) == 1
    expect process.stdout() == "" and process.stderr().contains("can't use the record")
  })
}

test "whatever fails, a cold pile isn't certified, and no announcement is lost" {
  set_time_limit(120s)
  with_yard(() => {
    // No two of this probe's answers in a row are hot.
    for _ in 0..20 {
      Peers.script("tail", [reads("60"), reads("20"), reads("20"), reads("20")])
    }

    var announced = ""
    simulate(
      () => for length in [5s, 12s] {
        process = start_command(brief)
        wait(length)
        process.signal(:term)
        _ = process.wait_for_exit(1m)
        announced += process.stdout()
      }
    )

    power_loss()
    on_record = report("certified").stdout
    expect announced.lines().all(line => on_record.contains(line))

    // Once the faults are over, the hot pile is certified, and just once.
    process = start_command(brief)
    wait(20s)
    stop(process)
    expect certified_on_record() == "south"
  })
}

test "a record that's removed in mid-stretch is a failed save, and isn't begun anew" {
  with_yard(() => {
    process = well_under_way()
    remove_file(record_file)
    expect process.wait_for_exit(32s) == 1
    expect process.stdout() == "" and record_if_any() is none
    expect process.stderr()
      == "windrow: can't use the record: it has been moved, removed, replaced or cut short\n"
  })
}

// What somebody else does to the record while the worker runs.
table Meddling     | is_harmless: Bool {
  removed          | false
  moved            | false
  rotated          | false
  folder_moved     | false
  replaced_by_copy | false
  emptied          | false
  cut_by_a_byte    | false
  cut_and_refilled | false
  overwritten      | false
  backed_up        | true
  added_to         | true
}

fn meddle(how: Meddling) {
  path: Path = record_file
  main_host()
    .run_function(
      () => {
        size = io.open(path).size()
        match how {
          :removed => io.remove(path, durable: false)
          :moved => io.rename(path, "yard/old.jsonl", durable: false)
          :rotated => {
            io.rename(path, "yard/old.jsonl")
            io.save(path, "")
          }
          :folder_moved => io.rename("yard", "old")
          :replaced_by_copy => io.save(path, io.read(path))
          :emptied => io.open_to_write(path, durable: false).resize(0)
          :cut_by_a_byte => io.open_to_write(path).resize(size - 1)
          :cut_and_refilled => {
            io.open_to_write(path).resize(size / 2)
            io.append_lines(path, "\n".repeat(size))
          }
          :overwritten => io.open_to_write(path).write_at(size / 2, "####")
          :backed_up => io.copy_file(path, "yard/old.jsonl")
          :added_to => io.open_to_write(path).add("a note")
        }
      } catch e {
        panic("{e}")
      }
    )
}

fn record_files() -> List<Text?> {
  [record_if_any(), read_file("yard/old.jsonl"), read_file("old/record.jsonl")]
}

test "whenever the record is meddled with, the worker goes on only if it's whole" {
  set_time_limit(120s)
  sim.set_max_delay(0ms)
  with_yard(() => {
    process = start_command(brief)
    (how, is_stopped) = (each(Meddling.all), each(false, true))
    wait(each(500ms, 7500ms))
    meddle(how)
    left = record_files()
    if is_stopped { process.signal(:term) }
    wait(9s)
    if not how.is_harmless {
      expect process.exit_code() == 1 and process.stderr().contains("can't use the record")
      expect process.stdout() == "" and record_files() == left
    } else if is_stopped {
      expect process.exit_code() == 0
    } else {
      expect certified_in(process.stdout()) == "north south"
      expect certified_on_record() == "north south"
    }
  })
}

test "no certificate is printed if the record goes while it's being saved" {
  with_yard(() => {
    process = well_under_way()
    set_disk_fault(:slow(2s))
    wait(31s)
    expect saved_slot_count() == 3 and process.stdout() == ""
    meddle(each(:removed, :moved, :emptied))  // These don't wait for the disk.
    expect process.wait_for_exit(10s) == 1 and process.stdout() == ""
  })
}
