// What `certified` and `status` print.
import server/scenarios { CommandResult, Peers, run_command, start_command, wait }
import ./helpers/commands { expect_north_in, report, report_on, standings, standings_since, usual }
import ./helpers/old_records
import ./helpers/sample_builder { Sample, hot }
import ./helpers/samples
import ./helpers/thermometers { Thermometers }
import /src/main { with_yard }

with scenarios, Peers = Thermometers.new()

test "a certificate gives its slot length and its probes, printed or listed" {
  with_yard(() => {
    process = start_command(usual)
    expect_north_in(3m, process)
    expect process.stdout().lines().map(line => line.cut_text("Z, ").1 else "")
      == ["read every 60 s at head, tail", "read every 60 s at core"]
    expect report("certified").stdout == process.stdout()
  })
}

test "a record that isn't there is an error, and not an empty list" {
  with_yard(() => { expect run_command("certified --record yrad").exit_code == 1 })
}

test "status gives the last slot's piles, under that slot's terms" {
  with_yard(() => {
    expect report_on("status", samples.four_piles().text()) == CommandResult {
      stdout: """
        as of 2027-01-04T08:40:00.000Z
        north: stretch 1 of 1, 0.3333 of 0.5 h
        south: stretch 1 of 1, 0.1666 of 0.5 h
        east: certified on 2027-01-04T08:30:00.000Z
        west: stretch 1 of 1, 0 of 0.5 h

        """,
    }

    cut_off = samples.stricter_terms().text() + samples.half_a_line
    expect report_on("status", cut_off) == CommandResult {
      stdout: """
        as of 2027-01-04T09:30:00.000Z
        east: stretch 1 of 1, 0.5 of 1 h
        a\u{fffd}b: stretch 1 of 1, 0.1666 of 1 h

        """,
      stderr: "line 9 of the record is damaged, and is skipped\n",
    }
  })
}

test "status prints nothing for a record that has only a start" {
  with_yard(() => {
    expect report_on("status", Sample.new("2026-11-02").text()) == CommandResult {}
  })
}

test "status needs a record, is empty until a slot ends, and works beside the worker" {
  with_yard(() => {
    expect report("status").exit_code == 1
    began = Clock.now().round_down(1ms)
    process = start_command(usual)
    wait(30s)
    expect report("status") == CommandResult {}
    wait(1m)
    expect standings()
      == ["north: stretch 1 of 1, 0.0166 of 0.05 h", "south: stretch 1 of 1, 0.0166 of 0.05 h"]
    expect_north_in(90s, process)
    expect standings_since(began) == ["north: certified on 180", "south: certified on 180"]
  })
}

test "of a pile's certificates, status dates the one for its present terms and probes" {
  with_yard(() => {
    expect report_on("status", old_records.probe_taken_off).stdout
      .ends_with("north: certified on 2027-01-04T09:30:00.000Z\n")

    // The probe is put back.
    var next_day = Sample.new("2027-01-05")
    next_day.add_slot("08:00", [hot("north", since: "08:00").read_at(["head", "tail"])])
    record = old_records.probe_taken_off + next_day.line_saved_at("08:10").trim_end()
    expect report_on("status", record).stdout
      == "as of 2027-01-05T08:10:00.000Z\nnorth: certified on 2027-01-04T08:30:00.000Z\n"
  })
}

test "a cold batch under a certified name shows the date of the old batch's last stretch" {
  with_yard(() => {
    cooled = samples.cooled()
    expect report_on("status", cooled.until("09:20") + cooled.text()) == CommandResult {
      stdout: """
        as of 2026-11-02T09:30:00.000Z
        north: certified on 2026-11-02T09:10:00.000Z
        south: stretch 2 of 2, 0.3333 of 0.5 h

        """,
    }
  })
}
