// Keeps the time, and notices when the worker was paused or the clock was changed.
//
// Slots follow the wall clock, since that's what dates a certificate. Checking it often against the
// machine's uptime keeps a jump from earning credit.
import tasks
import ./boot { BootId, MachineTime }

const check_interval = 1s

// How late a check may be, and how far the two clocks may part between checks or during a stop.
pub const tolerance = 2s

// A pause, a sleeping machine and a clock that's set forward all count as an absence.
pub type Lapse = absence | clock_set_back

// `wall` and `uptime` are always read together, so they're of one moment.
pub type Vigil { boot_id: BootId?, wall: Moment, uptime: Duration, lapse: Lapse? = none }

pub fn Vigil.new(boot_id: BootId?) -> Vigil {
  Vigil { boot_id, wall: Clock.now(), uptime: boot.uptime() }
}

// Returns at `end`, at a lapse, or when the task is canceled.
pub fn Vigil.wait_until(edit self, end: Moment) {
  @check()
  while @lapse is none and @wall < end and tasks.sleep(min(check_interval, end - @wall)) is :woke {
    @check()
  }
}

// Returns the time, with the clock to the millisecond, and any lapse since the last call.
pub fn Vigil.look(edit self) -> (MachineTime, Lapse?) {
  @check()
  (MachineTime { clock: @wall.round_down(1ms), boot: @boot_id, uptime: @uptime }, @lapse.take())
}

fn Vigil.check(edit self) {
  wall = Clock.now()
  uptime = boot.uptime()
  if @lapse is not some(:clock_set_back) {
    @lapse = lapse_in(wall - @wall, uptime - @uptime) else @lapse
  }

  (@wall, @uptime) = (wall, uptime)
}

fn lapse_in(by_wall: Duration, by_uptime: Duration) -> Lapse? {
  if by_wall < by_uptime - tolerance { return :clock_set_back }
  if by_wall > check_interval + tolerance { return :absence }
  none
}

test lapse_in {
  1s, 1s         => none
  3s, 3s         => none
  3001ms, 3001ms => :absence
  4s, 4s         => :absence
  1h, 1s         => :absence
  -1s, 1s        => none
  -1001ms, 1s    => :clock_set_back
  -2s, 1s        => :clock_set_back
  10m, 70m       => :clock_set_back
}
