import unix { FakeProcess }

fn probes_at(url: Url, count: Size) -> List<Address> {
  List.filled_by(count, probe_index => Address { pile_index: 0, probe_index, url })
}

with Process = FakeProcess { limits: Map.of_pairs([(:files, (1024, 1024))]) }

test "a probe with a numeric address needs one open file" {
  url: Url = if each(true, false) { "http://10.0.0.7:8101/1" } else { "http://[fd00::7]/" }
  expect check_limit(probes_at(url, 960)) succeeds
  expect check_limit(probes_at(url, 961)) fails settings.Invalid { .. }
}

test "a probe with a host name needs five" {
  expect check_limit(probes_at("http://probe.example/", 192)) succeeds
  expect check_limit(probes_at("http://probe.example/", 193)) fails settings.Invalid { .. }
}
