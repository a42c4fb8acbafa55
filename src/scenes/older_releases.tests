// Records that an earlier release wrote.
import server/scenarios { CommandResult, Peers, start_command, wait }
import ./helpers/commands {
  certified_in, expect_north_in, report_on, run_and_stop, standings, stop, usual,
}
import ./helpers/old_records
import ./helpers/records { saved_lines, saved_record, write_record }
import ./helpers/sample_builder { Sample, Terms, hot }
import ./helpers/samples
import ./helpers/thermometers { Thermometers }
import /src/main { with_yard }

with scenarios, Peers = Thermometers.new()

test "an older release's certificate gives its slot length and its probes, whatever its terms" {
  with_yard(() => {
    expect report_on("certified", old_records.probe_taken_off) == CommandResult {
      stdout: """
        north is certified: at least 55 C for 0.5 h, from 2027-01-04T08:00:00.000Z to 2027-01-04T08:30:00.000Z, read every 600 s at head, tail
        north is certified: at least 55 C for 0.5 h, from 2027-01-04T09:00:00.000Z to 2027-01-04T09:30:00.000Z, read every 600 s at head

        """,
    }

    expect report_on("certified", old_records.odd_names) == CommandResult {
      stdout: "east is certified: at least 55.5 C for 0.001 h, from 2027-01-04T08:00:00.000Z to 2027-01-04T08:00:04.500Z, read every 1.5 s at a\u{fffd}west, b\n",
    }

    expect report_on("certified", old_records.refused_terms) == CommandResult {
      stdout: "south is certified: at least 131 C for 72 h, from 2027-01-04T08:00:00.000Z to 2027-01-07T08:00:00.000Z, read every 259200 s at core\n",
      stderr: "line 3 of the record is damaged, and is skipped\n",
    }
  })
}

test "a record that has empty names still opens" {
  with_yard(() => {
    record = samples.cooled().text().replace(`"north"`, `""`).replace(`"core"`, `""`)
    listing = report_on("certified", record)
    expect listing.stdout.starts_with(" is certified: ") and listing.stderr == ""
    expect standings()[0] == ": certified on 2026-11-02T09:10:00.000Z"
    expect_north_in(3m, start_command(usual))
  })
}

// Leaves the record as the release before boot IDs would have.
fn remove_boot_id_from_record() {
  saved = saved_record()
  expect saved.count(`"boot":"b",`) == 1
  write_record(saved.replace(`"boot":"b",`, ""))
}

test "a stop that was saved without a boot ID breaks every streak" {
  with_yard(() => {
    run_and_stop(10s)
    remove_boot_id_from_record()
    process = start_command(usual)
    expect_north_in(3m, process)
    expect process.stderr().starts_with("can't tell if the machine has restarted since the stop")
  })
}

test "a stop with no uptime, or with more than the machine has now, breaks every streak" {
  with_yard(() => {
    run_and_stop(10s)
    saved = saved_record()
    (head, some(rest)) = saved.cut_text(`"uptime":`) else panic("a stop has one")
    tail = rest.cut(',').1 else panic("the yard follows it")
    write_record(head + each("", `"uptime":999999999999,`) + tail)
    process = start_command(usual)
    expect_north_in(3m, process)
    expect process.stderr().starts_with("can't tell if the clock has been set back since the stop")
  })
}

test "readings of 850 C that an older release saved still open, and earn nothing" {
  with_yard(() => {
    run_and_stop(10s)
    remove_boot_id_from_record()
    saved = saved_record()
    expect saved.contains(`"celsius":60.000`)
    write_record(saved.replace(`"celsius":60.000`, `"celsius":850.000`))
    process = start_command(usual)
    expect_north_in(3m, process)
    expect not process.stderr().contains("damaged")
  })
}

test "status shows no credit for a streak that an older worker carried past a turning" {
  with_yard(() => {
    both = [hot("north", since: "08:00"), hot("south", since: "08:00")]
    var record = Sample.new("2026-11-02", Terms { required: 1h })
    record.add_slot("08:00", both)
    record.add_turning("north", "08:15")
    for start in ["08:10", "08:20"] { record.add_slot(start, both) }
    expect report_on("status", record.text()) == CommandResult {
      stdout: """
        as of 2026-11-02T08:30:00.000Z
        north: stretch 1 of 1, 0 of 1 h
        south: stretch 1 of 1, 0.5 of 1 h

        """,
    }
  })
}

test "a streak that an older worker carried past a turning finishes no stretch" {
  with_yard(() => {
    first = start_command(usual.replace("0.05", "1"))
    wait(90s)
    line = "\{\"type\":\"turning\",\"pile\":\"north\",\"at\":\"{Clock.now()}\"\}"
    wait(2m)
    stop(first)

    // This is the record as it would be if the worker had ignored the line.
    var lines = saved_lines()
    lines.insert(2, line)
    write_record(lines.join("\n") + "\n")
    expect standings() == ["north: stretch 1 of 1, 0 of 1 h", "south: stretch 1 of 1, 0.05 of 1 h"]
    process = start_command(usual)
    wait(32s)
    expect certified_in(process.stdout()) == "south"
    expect_north_in(178s, process)
  })
}
