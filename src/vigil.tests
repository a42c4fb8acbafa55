import clock { FakeClock }
import unix { FakeProcess }

with Clock = FakeClock.new(), Process = FakeProcess.new()

test "a look notices a lapse that came after the wait, and reports it once" {
  var vigil = Vigil.new(none)
  vigil.wait_until(Clock.now() + 5s)
  _ = tasks.sleep(1m)
  expect vigil.look().1 == :absence
  expect vigil.look().1 is none
}

test "a clock that's set back isn't forgotten when a pause follows" {
  var vigil = Vigil.new(none)
  Clock.jump_after(1500ms, -1h)
  vigil.wait_until(Clock.now() + 1m)
  _ = tasks.sleep(1m)
  expect vigil.look().1 == :clock_set_back
}

test "a sleep of the machine is noticed, even if the clock doesn't show it" {
  var vigil = Vigil.new(none)
  Process.time_asleep = 1h
  expect vigil.look().1 == :clock_set_back
}
