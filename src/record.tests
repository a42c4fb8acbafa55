// One line of each kind, which between them have every field. These pin the format, so that a
// change to a type can't alter it unnoticed.
const lines: List<Text> = [
  `{"type":"start","at":"2027-01-07T04:46:40.234774Z"}`,
  `{"type":"turning","pile":"north","at":"2027-01-07T04:46:42.732Z"}`,
  `{"type":"turning","pile":"north","at":"2026-11-02T08:35:00.000Z","is_extra":true,"entered_at":"2027-01-07T04:46:42.737Z"}`,
  `{"type":"slot","finished":{"terms":{"minimum":55.000,"required":1.8,"slot_length":1,"turns":1},"slot":{"start":"2027-01-07T04:46:42.236Z","end":"2027-01-07T04:46:43.236Z","is_watched":true},"piles":[{"name":"north","probes":[{"name":"core","reading":{"celsius":60.000,"at":"2027-01-07T04:46:42.238830Z"}}]}],"turnings":[{"pile":"north","at":"2027-01-07T04:46:42.732Z"},{"pile":"north","at":"2026-11-02T08:35:00.000Z","is_extra":true,"entered_at":"2027-01-07T04:46:42.737Z"}]},"certificates":[]}`,
  `{"type":"slot","finished":{"terms":{"minimum":55.000,"required":1.8,"slot_length":1,"turns":1},"slot":{"start":"2027-01-07T04:46:44.236Z","end":"2027-01-07T04:46:45.236Z","is_watched":true},"piles":[{"name":"north","probes":[{"name":"core","reading":{"celsius":60.000,"at":"2027-01-07T04:46:44.239220Z"}}],"streak":{"since":"2027-01-07T04:46:43.236Z","credit":2}}]},"certificates":[{"pile":"north","probes":["core"],"terms":{"minimum":55.000,"required":1.8,"slot_length":1,"turns":1},"from":"2027-01-07T04:46:43.236Z","to":"2027-01-07T04:46:45.236Z","credit":2,"earlier":[{"stretch":{"from":"2027-01-07T04:46:40.236Z","to":"2027-01-07T04:46:42.236Z","credit":2},"turned_at":"2027-01-07T04:46:42.732Z"}]}]}`,
  `{"type":"stop","at":"2027-01-07T04:46:46.729Z","boot":"b","uptime":1000.5,"yard":{"terms":{"minimum":55.000,"required":1.8,"slot_length":1,"turns":1},"slot":{"start":"2027-01-07T04:46:46.236Z","end":"2027-01-07T04:46:47.236Z","is_watched":true},"piles":[{"name":"north","probes":[{"name":"core","reading":{"celsius":60.000,"at":"2027-01-07T04:46:46.238827Z"}}],"streak":{"since":"2027-01-07T04:46:43.236Z","credit":3}}]}}`,
]

test "each kind of line is read, and written again with the same bytes" {
  line = each(lines)
  expect Entry.from_line(line)?.line() == line
}
