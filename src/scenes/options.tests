// Which options and piles files `run` accepts.
import server/scenarios { Peers, start_command, wait, write_file }
import ./helpers/commands { certified_in, refusal, standings, usual }
import ./helpers/records { record_if_any }
import ./helpers/thermometers { Thermometers }
import /src/main { with_yard }

with scenarios, Peers = Thermometers.new()

test "a mistake in the options is refused" {
  with_yard(() => {
    expect refusal(usual.replace("0.05", "0")).contains("--hours: must be above 0")
    expect refusal(usual.replace("1m", "0s")).contains("--slot: must be a whole number")
    expect refusal(usual.replace("1m", "1.5ms")).contains("--slot: must be a whole number")
    expect refusal("{usual} --timeout 0s").contains("--timeout: must be above 0")
    expect refusal(usual.replace("55", "hot")).contains("--minimum")
    expect refusal(usual.replace("piles.json", "other.json")).contains("other.json")
  })
}

test "--turns takes a whole number from 0 to 99" {
  with_yard(() => {
    for turns in ["100", "-1", "1.5", "two", "''"] {
      expect refusal("{usual} --turns {turns}").contains("--turns")
    }

    expect record_if_any() is none
    _ = start_command("{usual} --turns 99")
    wait(61s)
    expect standings()[0] == "north: stretch 1 of 100, 0.0166 of 0.05 h"
  })
}

test "terms that would make a certificate meaningless are refused" {
  with_yard(() => {
    (terms, option) = each(
      ("--minimum 100.001 --hours 72 --slot 10m", "--minimum"),
      ("--minimum 131 --hours 72 --slot 10m", "--minimum"),
      ("--minimum 55 --hours 72 --slot 72h", "--slot"),
      ("--minimum 55 --hours 0.5 --slot 45m", "--slot"),
    )

    process = start_command("run --record yard --piles piles.json {terms}")
    expect process.wait_for_exit(1s) == 2
    expect process.stdout() == "" and process.stderr().contains(option)
    expect record_if_any() is none
  })
}

test "terms at the very limits are accepted" {
  with_yard(() => {
    write_file("piles.json", `{"north": {}}`)
    expect refusal("run --record yard --piles piles.json --minimum 100 --hours 1 --slot 3599s")
      .contains("pile north has no probes")
  })
}

// In units of 0.0001 h, which is 360 ms.
type HourUnits = Int where 3 <= it <= 12

test "terms are refused just when one reading would certify a pile" (
  hours: HourUnits,
  slot: HourUnits,
) {
  set_time_limit(120s)
  with_yard(() => {
    terms = "--minimum 55 --hours 0.{hours.zero_pad(4)} --slot {360 * slot}ms"
    process = start_command("run --record yard --piles piles.json {terms}")
    wait(10s)
    if hours.ceil_div(slot) == 1 {
      expect process.exit_code() == 2 and Peers.asked.is_empty()
    } else {
      expect certified_in(process.stdout()) == "north south"
    }
  })
}

fn refusal_of_piles(piles: Str) -> Text {
  write_file("piles.json", piles)
  refusal(usual)
}

test "a mistake in the piles is refused" {
  with_yard(() => {
    expect refusal_of_piles(`{}`).contains("there are no piles")
    expect refusal_of_piles(`{"a": {}}`).contains("pile a has no probes")
    expect refusal_of_piles(`{"a": {"p": "probe-1"}}`).contains("needs an http:// URL")
    expect refusal_of_piles(`{"a": {"p": "https://x/"}}`).contains("needs an http:// URL")
    expect refusal_of_piles(`{"a": {"p": "http://x/"}, "b": {"p": "http://x/"}}`)
      .contains("probe p of pile b has the same URL as another")
    expect refusal_of_piles(`{"a": {"p": "http://x/", "p": "http://y/"}}`).contains("twice")
    expect refusal_of_piles(`{"a": {"p": "http://x/"}, "a": {"q": "http://y/"}}`).contains("twice")
  })
}

test "an empty name is refused for a pile or a probe" {
  with_yard(() => {
    write_file(
      "piles.json",
      each(
        `{"": {"core": "http://probe.invalid/1"}}`,
        `{"north": {"head": "http://probe.invalid/1", "": "http://probe.invalid/2"}}`,
      ),
    )

    process = start_command(usual)
    expect process.wait_for_exit(1s) == 2
    expect process.stdout() == "" and process.stderr().contains("name is empty")
    expect record_if_any() is none
  })
}

test "one URL is refused for two probes, even with a slash added" {
  with_yard(() => {
    write_file("piles.json", `{"a": {"p": "http://x:8101", "q": "http://x:8101/"}}`)
    process = start_command(usual)
    expect process.wait_for_exit(1s) == 2
    expect process.stderr().contains("probe q of pile a has the same URL as another")
  })
}

test "one URL is refused for two piles, even with its host in capitals and its port given" {
  with_yard(() => {
    piles =
      `{"north": {"core": "http://probe.invalid"}, "south": {"core": "http://PROBE.invalid:80/"}}`
    expect refusal_of_piles(piles).contains("same")
  })
}
