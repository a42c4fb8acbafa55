// Each row has ways to write one address, and no two rows reach the same thermometer.
const spellings: List<List<Text>> = [
  ["http://gate", "http://gate/", "http://GATE/", "http://gate:80", "http://Gate:80/"],
  ["http://gate:8101", "http://gate:8101/", "http://gate:08101/"],
  ["http://gate2/"],
  ["http://gate/a", "http://GATE:80/a"],
  ["http://gate/A"],
  ["http://gate/a/"],
  ["http://gate?probe=1", "http://gate/?probe=1"],
  ["http://gate/?probe=2"],
  ["http://10.0.0.7", "http://10.0.0.7:80/"],
  ["http://10.0.0.8"],
  ["http://[fd00::7]", "http://[FD00:0::0007]:80/"],
  ["http://[fd00::8]"],
]

fn pile_at(url: Str) -> Map<Text, system.Setting> {
  Map.of_pairs([("core", system.any_setting(url))])
}

test "two probes are refused just when they have one address, however it's written" {
  for first_row, firsts in spellings {
    for second_row, seconds in spellings {
      for first in firsts {
        for second in seconds {
          listing: Listing = Map.of_pairs([("north", pile_at(first)), ("south", pile_at(second))])
          if first_row == second_row {
            expect Layout.of(listing) fails settings.Invalid { .. }
          } else {
            expect Layout.of(listing) succeeds
          }
        }
      }
    }
  }
}
