// Tells one boot of the machine from the next, and how long this one has lasted. Its clock can't be
// trusted with either.
import io
import unix

// Linux draws a new one at random each time that the machine starts.
pub type BootId = Text

// What the machine says of one moment. The clock dates it. The boot and the uptime, which setting
// the clock doesn't change, show how long after another moment it really was.
pub data MachineTime { clock: Moment, boot: BootId?, uptime: Duration }

// Returns none if the system has no such ID, or hides it.
pub fn current() -> BootId? {
  text = io.read_text("/proc/sys/kernel/random/boot_id") catch _ { return none }
  if text.is_blank() { none } else { text.trim() }
}

// Includes any time that the machine was asleep, and doesn't change when the clock is set.
pub fn uptime() -> Duration { 1us * (Process.read_clock(:since_boot) / 1000) }
