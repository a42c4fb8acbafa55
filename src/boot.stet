// Tells one boot of the machine from the next, which its clock can't be trusted to do.
import io

// Linux draws a new one at random each time that the machine starts.
pub type BootId = Text

// Returns none if the system has no such ID, or hides it.
pub fn current() -> BootId? {
  text = io.read_text("/proc/sys/kernel/random/boot_id") catch _ { return none }
  if text.is_blank() { none } else { text.trim() }
}
