// Records in the formats of earlier releases, which have to go on opening. They're kept byte for
// byte, so never bring them up to date.

// A pile is certified with two probes, and then again with one.
pub const probe_taken_off: Text = [
  `{"type":"start","at":"2027-01-04T08:00:00Z"}`,
  `{"type":"slot","finished":{"terms":{"minimum":55,"required":1800,"slot_length":600},"slot":{"start":"2027-01-04T08:00:00Z","end":"2027-01-04T08:10:00Z","is_watched":true},"piles":[{"name":"north","probes":[{"name":"head","reading":{"celsius":61.5,"at":"2027-01-04T08:00:00Z"}},{"name":"tail","reading":{"celsius":61.5,"at":"2027-01-04T08:00:00Z"}}],"streak":{"since":"2027-01-04T08:00:00Z","credit":600}}]},"certificates":[]}`,
  `{"type":"slot","finished":{"terms":{"minimum":55,"required":1800,"slot_length":600},"slot":{"start":"2027-01-04T08:10:00Z","end":"2027-01-04T08:20:00Z","is_watched":true},"piles":[{"name":"north","probes":[{"name":"head","reading":{"celsius":61.5,"at":"2027-01-04T08:10:00Z"}},{"name":"tail","reading":{"celsius":61.5,"at":"2027-01-04T08:10:00Z"}}],"streak":{"since":"2027-01-04T08:00:00Z","credit":1200}}]},"certificates":[]}`,
  `{"type":"slot","finished":{"terms":{"minimum":55,"required":1800,"slot_length":600},"slot":{"start":"2027-01-04T08:20:00Z","end":"2027-01-04T08:30:00Z","is_watched":true},"piles":[{"name":"north","probes":[{"name":"head","reading":{"celsius":61.5,"at":"2027-01-04T08:20:00Z"}},{"name":"tail","reading":{"celsius":61.5,"at":"2027-01-04T08:20:00Z"}}],"streak":{"since":"2027-01-04T08:00:00Z","credit":1800}}]},"certificates":[{"pile":"north","probes":["head","tail"],"terms":{"minimum":55,"required":1800,"slot_length":600},"from":"2027-01-04T08:00:00Z","to":"2027-01-04T08:30:00Z","credit":1800}]}`,
  `{"type":"start","at":"2027-01-04T09:00:00Z"}`,
  `{"type":"slot","finished":{"terms":{"minimum":55,"required":1800,"slot_length":600},"slot":{"start":"2027-01-04T09:00:00Z","end":"2027-01-04T09:10:00Z","is_watched":true},"piles":[{"name":"north","probes":[{"name":"head","reading":{"celsius":61.5,"at":"2027-01-04T09:00:00Z"}}],"streak":{"since":"2027-01-04T09:00:00Z","credit":600}}]},"certificates":[]}`,
  `{"type":"slot","finished":{"terms":{"minimum":55,"required":1800,"slot_length":600},"slot":{"start":"2027-01-04T09:10:00Z","end":"2027-01-04T09:20:00Z","is_watched":true},"piles":[{"name":"north","probes":[{"name":"head","reading":{"celsius":61.5,"at":"2027-01-04T09:10:00Z"}}],"streak":{"since":"2027-01-04T09:00:00Z","credit":1200}}]},"certificates":[]}`,
  `{"type":"slot","finished":{"terms":{"minimum":55,"required":1800,"slot_length":600},"slot":{"start":"2027-01-04T09:20:00Z","end":"2027-01-04T09:30:00Z","is_watched":true},"piles":[{"name":"north","probes":[{"name":"head","reading":{"celsius":61.5,"at":"2027-01-04T09:20:00Z"}}],"streak":{"since":"2027-01-04T09:00:00Z","credit":1800}}]},"certificates":[{"pile":"north","probes":["head"],"terms":{"minimum":55,"required":1800,"slot_length":600},"from":"2027-01-04T09:00:00Z","to":"2027-01-04T09:30:00Z","credit":1800}]}`,
  "",
].join("\n")

// The slots aren't whole seconds, and a probe has a line break in its name.
pub const odd_names: Text = [
  `{"type":"start","at":"2027-01-04T08:00:00Z"}`,
  `{"type":"slot","finished":{"terms":{"minimum":55.5,"required":3.6,"slot_length":1.5},"slot":{"start":"2027-01-04T08:00:00Z","end":"2027-01-04T08:00:01.500Z","is_watched":true},"piles":[{"name":"east","probes":[{"name":"a\nwest","reading":{"celsius":61.5,"at":"2027-01-04T08:00:00Z"}},{"name":"b","reading":{"celsius":61.5,"at":"2027-01-04T08:00:00Z"}}],"streak":{"since":"2027-01-04T08:00:00Z","credit":1.5}}]},"certificates":[]}`,
  `{"type":"slot","finished":{"terms":{"minimum":55.5,"required":3.6,"slot_length":1.5},"slot":{"start":"2027-01-04T08:00:01.500Z","end":"2027-01-04T08:00:03Z","is_watched":true},"piles":[{"name":"east","probes":[{"name":"a\nwest","reading":{"celsius":61.5,"at":"2027-01-04T08:00:01.500Z"}},{"name":"b","reading":{"celsius":61.5,"at":"2027-01-04T08:00:01.500Z"}}],"streak":{"since":"2027-01-04T08:00:00Z","credit":3.0}}]},"certificates":[]}`,
  `{"type":"slot","finished":{"terms":{"minimum":55.5,"required":3.6,"slot_length":1.5},"slot":{"start":"2027-01-04T08:00:03Z","end":"2027-01-04T08:00:04.500Z","is_watched":true},"piles":[{"name":"east","probes":[{"name":"a\nwest","reading":{"celsius":61.5,"at":"2027-01-04T08:00:03Z"}},{"name":"b","reading":{"celsius":61.5,"at":"2027-01-04T08:00:03Z"}}],"streak":{"since":"2027-01-04T08:00:00Z","credit":4.5}}]},"certificates":[{"pile":"east","probes":["a\nwest","b"],"terms":{"minimum":55.5,"required":3.6,"slot_length":1.5},"from":"2027-01-04T08:00:00Z","to":"2027-01-04T08:00:04.500Z","credit":4.5}]}`,
  "",
].join("\n")

// These terms and this reading would now be refused, and the last line is cut off.
pub const refused_terms: Text = [
  `{"type":"start","at":"2027-01-04T08:00:00Z"}`,
  `{"type":"slot","finished":{"terms":{"minimum":131,"required":259200,"slot_length":259200},"slot":{"start":"2027-01-04T08:00:00Z","end":"2027-01-07T08:00:00Z","is_watched":true},"piles":[{"name":"south","probes":[{"name":"core","reading":{"celsius":850,"at":"2027-01-04T08:00:00Z"}}],"streak":{"since":"2027-01-04T08:00:00Z","credit":259200}}]},"certificates":[{"pile":"south","probes":["core"],"terms":{"minimum":131,"required":259200,"slot_length":259200},"from":"2027-01-04T08:00:00Z","to":"2027-01-07T08:00:00Z","credit":259200}]}`,
  `{"type":"slot","fini`,
].join("\n")
