// What a stop saves, and what goes on after a restart of the worker.
import server/scenarios {
  Peers, peer_address, power_loss, read_file, start_command, wait, write_file,
}
import ./helpers/commands {
  certified_in, certified_on_record, expect_north_in, run_and_stop, usual,
}
import ./helpers/records { saved_slot_count }
import ./helpers/sample_builder { silent }
import ./helpers/thermometers { Thermometers, reads }
import /src/main { with_yard }

with scenarios, Peers = Thermometers.new()

test "each signal to stop saves the finished slots, and not the open one" {
  with_yard(() => {
    process = start_command(usual)
    wait(179s)
    process.signal(each(:term, :int, :hup))
    expect process.wait_for_exit(500ms) == 0
    power_loss()
    expect saved_slot_count() == 2 and certified_on_record() == ""
  })
}

test "a stop that comes just as a slot ends saves that slot and its certificates" {
  with_yard(() => {
    process = start_command(usual)
    wait(179s + 500ms)

    // The worker is held for too short a time to count, and wakes to both events at once.
    process.signal(:stop)
    wait(1s)
    process.signal(:term)
    process.signal(:cont)
    expect process.wait_for_exit(1s) == 0 and certified_in(process.stdout()) == "north south"
    power_loss()
    expect saved_slot_count() == 3 and certified_on_record() == "north south"
  })
}

test "a stop within a slot keeps the streak, and that slot earns nothing" {
  with_yard(() => {
    run_and_stop(10s)
    process = start_command(usual)
    expect_north_in(80s, process)
    expect process.stderr().contains("pile north: goes on with 0.0333 h of credit")
  })
}

test "a stop across a slot's end keeps the streak, and neither slot earns anything" {
  with_yard(() => {
    run_and_stop(85s)
    expect_north_in(65s, start_command(usual))
  })
}

test "a stop that misses a whole slot breaks the streak" {
  with_yard(() => {
    run_and_stop(each(91s, 48h))
    expect_north_in(3m, start_command(usual))
  })
}

test "a restart doesn't hide a cold reading in the open slot" {
  with_yard(() => {
    Peers.script("tail", [reads("60"), reads("60"), reads("20")])
    run_and_stop(10s)
    expect_north_in(20s + 3m, start_command(usual))
  })
}

test "a restart doesn't hide a cold reading of a pile that has no streak yet" {
  with_yard(() => {
    Peers.script("tail", [reads("60"), reads("20"), reads("20")])
    run_and_stop(10s)
    process = start_command(usual)
    wait(22s)
    expect process.stderr().contains("pile north: tail is cold")
  })
}

test "a crash doesn't hide a cold reading, even just after a restart" {
  with_yard(() => {
    Peers.script("tail", [reads("60"), reads("60"), reads("60"), reads("20")])
    run_and_stop(40s)
    _ = start_command(usual)
    wait(1s)
    power_loss()
    expect_north_in(3m, start_command(usual))
  })
}

test "a probe that was silent at the stop can still report after the restart" {
  with_yard(() => {
    silent = reads("60", after: 1h)
    Peers.script("tail", [reads("60"), reads("60"), silent, silent, silent])
    run_and_stop(10s)
    expect_north_in(80s, start_command(usual))
  })
}

test "a probe that's still silent when its slot ends during the stop is logged" {
  with_yard(() => {
    silent = reads("60", after: 1h)
    Peers.script("tail", [reads("60"), reads("60"), silent, silent, silent])
    run_and_stop(40s)
    process = start_command(usual)
    wait(1s)
    expect process.stderr().count("pile north: no reading from tail: ") == 1
  })
}

test "a streak doesn't carry over to another minimum or slot length" {
  with_yard(() => {
    run_and_stop(10s)
    expect_north_in(3m, start_command(each(usual.replace("55", "58"), usual.replace("1m", "30s"))))
  })
}

test "a streak carries over to other hours" {
  with_yard(() => {
    run_and_stop(10s)
    expect_north_in(140s, start_command(usual.replace("0.05", "0.06")))
  })
}

test "a pile whose probes change starts again, and the others go on" {
  with_yard(() => {
    run_and_stop(10s)
    piles = read_file("piles.json") else panic("the scene made it")
    write_file("piles.json", piles.replace(`"tail"`, `"middle"`))
    process = start_command(usual)
    wait(82s)
    expect certified_in(process.stdout()) == "south"
    expect_north_in(118s, process)
  })
}

test "piles and probes that are listed in another order keep their streaks and URLs" {
  with_yard(() => {
    run_and_stop(10s)
    reordered = """
      \{
        "south": \{"core": "{peer_address("core")}"\},
        "north": \{"tail": "{peer_address("tail")}", "head": "{peer_address("head")}"\}
      \}
      """
    write_file("piles.json", reordered)
    Peers.script("tail", [reads("60"), reads("20")])
    process = start_command(usual)
    expect_north_in(80s, process)
    wait(1m)
    expect process.stderr().contains("pile north: tail is cold")
  })
}
