import clock { FakeClock }

with Clock = FakeClock.new()

test "a look notices a lapse that came after the wait, and reports it once" {
  var vigil = Vigil.new()
  vigil.wait_until(Clock.now() + 5s)
  _ = tasks.sleep(1m)
  expect vigil.look().1 == :absence
  expect vigil.look().1 is none
}

test "a clock that's set back isn't forgotten when a pause follows" {
  var vigil = Vigil.new()
  Clock.jump_after(1500ms, -1h)
  vigil.wait_until(Clock.now() + 1m)
  _ = tasks.sleep(1m)
  expect vigil.look().1 == :clock_set_back
}
