// The simulated machine on which the tests in scenes/ run the real main. They have a file for each
// subject, and what they share is in scenes/helpers/.
import server/scenarios { move_clock, peer_address, power_loss, read_file, write_file }
import ./scenes/helpers/records { write_record }
import ./scenes/helpers/samples

// Linux puts a new random ID here each time that the machine starts.
pub const boot_id_file = "/proc/sys/kernel/random/boot_id"

pub fn with_yard(scene: fn()) {
  piles = """
    \{
      "north": \{"head": "{peer_address("head")}", "tail": "{peer_address("tail")}"\},
      "south": \{"core": "{peer_address("core")}"\}
    \}
    """
  scenarios.run(
    main,
    autostart: false,
    files: [("piles.json", piles), (boot_id_file, "b\n")],
    scene,
  )
}

pub fn restart_machine() {
  power_loss()
  write_file(boot_id_file, "b" + (read_file(boot_id_file) else ""))
}

// The clock shows 2026-11-03T07:00:00Z, which is the morning after the record's last slot.
pub fn with_reheated_yard(scene: fn()) {
  with_yard(() => {
    move_clock(Moment.from_seconds(1_793_689_200) - Clock.now())
    write_record(samples.reheated().text())
    scene()
  })
}
