// Asking the probes, and what their answers earn.
import server/scenarios {
  Behavior, FakeResponse, Peers, set_peer, set_peer_behavior, start_command, wait,
}
import ./helpers/commands { certified_in, expect_north_in, stop, usual }
import ./helpers/thermometers { Thermometers, reads }
import /src/main { with_yard }

with scenarios, Peers = Thermometers.new()

test "hot piles are certified once, on time, with one request a slot" {
  with_yard(() => {
    process = start_command(usual)
    expect_north_in(3m, process)
    wait(90s)
    stop(process)
    expect certified_in(process.stdout()) == "north south" and process.stderr() == ""
    expect Peers.asked.size == 3 * 5
  })
}

test "hours that are just over a whole number of slots need one more" {
  with_yard(() => expect_north_in(4m, start_command(usual.replace("0.05", "0.0501"))))
}

test "a cold reading sends its pile back to zero" {
  with_yard(() => {
    Peers.script("tail", [reads("60"), reads("60"), reads("54.9")])
    process = start_command(usual)
    wait(182s)
    expect certified_in(process.stdout()) == "south"
    expect_north_in(178s, process)
    expect process.stderr() == "pile north: tail is cold, at 54.900 C\n"
  })
}

test "timeouts are forgiven when a retry succeeds in the same slot" {
  with_yard(() => {
    silent = reads("60", after: 1h)
    Peers.script("tail", [reads("60"), silent, silent, silent, silent])
    expect_north_in(3m, start_command(usual))
  })
}

test "an answer that comes after its slot doesn't fill the gap" {
  with_yard(() => {
    Peers.script("tail", [reads("60"), reads("60", after: 61s)])
    process = start_command("{usual} --timeout 5m")
    expect_north_in(5m, process)
    expect process.stderr().contains("pile north: no reading from tail: no answer in time\n")
  })
}

test "an answer that comes after its slot doesn't count for the next" {
  with_yard(() => {
    Peers.script("tail", [reads("60", after: 61s), reads("60", after: 1h)])
    expect_north_in(5m, start_command("{usual} --timeout 5m"))
  })
}

test "an answer of over 64 KB, or with a status other than 200, is no reading" {
  with_yard(() => {
    oversized = reads("60" + " ".repeat(64 << 10))
    partial = FakeResponse { ..reads("60"), status: 206 }
    Peers.script("tail", [oversized, partial, reads("20")])
    expect_north_in(4m, start_command(usual))
  })
}

test "a probe that always answers 850 C certifies nothing, and the log says why" {
  with_yard(() => {
    Peers.script("tail", List.filled(100, reads("850")))
    process = start_command(usual)
    wait(182s)
    expect certified_in(process.stdout()) == "south"
    expect process.stderr()
      == "pile north: no reading from tail: 850 C is too hot to believe\n".repeat(3)
  })
}

test "a probe that drips its body is logged as late, and not with some other limit" {
  with_yard(() => {
    set_peer_behavior("tail", Behavior { send_duration: 1s })
    process = start_command("{usual} --timeout 300ms")
    wait(61s)
    expect process.stderr() == "pile north: no reading from tail: no answer in time\n"
  })
}

test "a stuck or broken probe delays no other, and doesn't hold up a stop" {
  with_yard(() => {
    set_peer("head", each(:stall, :down, :drop, :status(503)))
    began = Clock.now()
    process = start_command("{usual} --timeout {each("10s", "5m")}")
    wait(182s)
    stop(process)
    expect certified_in(process.stdout()) == "south"
    for probe in ["tail", "core"] {
      times = Peers.asked.filter(((name, _)) => name == probe)
      expect times.map(((_, at)) => (at - began).seconds()) == [0, 60, 120, 180]
    }
  })
}
