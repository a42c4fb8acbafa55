// Records as an earlier release wrote them, a line to an item.

// A pile is certified with two probes, and then again with one.
pub const probe_taken_off: List<Text> = [
  `{"type":"start","at":"2027-01-04T08:00:00Z"}`,
  `{"type":"slot","finished":{"terms":{"minimum":55,"required":1800,"slot_length":600},"slot":{"start":"2027-01-04T08:00:00Z","end":"2027-01-04T08:10:00Z","is_watched":true},"piles":[{"name":"north","probes":[{"name":"head","reading":{"celsius":61.5,"at":"2027-01-04T08:00:00Z"}},{"name":"tail","reading":{"celsius":61.5,"at":"2027-01-04T08:00:00Z"}}],"streak":{"since":"2027-01-04T08:00:00Z","credit":600}}]},"certificates":[]}`,
  `{"type":"slot","finished":{"terms":{"minimum":55,"required":1800,"slot_length":600},"slot":{"start":"2027-01-04T08:10:00Z","end":"2027-01-04T08:20:00Z","is_watched":true},"piles":[{"name":"north","probes":[{"name":"head","reading":{"celsius":61.5,"at":"2027-01-04T08:10:00Z"}},{"name":"tail","reading":{"celsius":61.5,"at":"2027-01-04T08:10:00Z"}}],"streak":{"since":"2027-01-04T08:00:00Z","credit":1200}}]},"certificates":[]}`,
  `{"type":"slot","finished":{"terms":{"minimum":55,"required":1800,"slot_length":600},"slot":{"start":"2027-01-04T08:20:00Z","end":"2027-01-04T08:30:00Z","is_watched":true},"piles":[{"name":"north","probes":[{"name":"head","reading":{"celsius":61.5,"at":"2027-01-04T08:20:00Z"}},{"name":"tail","reading":{"celsius":61.5,"at":"2027-01-04T08:20:00Z"}}],"streak":{"since":"2027-01-04T08:00:00Z","credit":1800}}]},"certificates":[{"pile":"north","probes":["head","tail"],"terms":{"minimum":55,"required":1800,"slot_length":600},"from":"2027-01-04T08:00:00Z","to":"2027-01-04T08:30:00Z","credit":1800}]}`,
  `{"type":"start","at":"2027-01-04T09:00:00Z"}`,
  `{"type":"slot","finished":{"terms":{"minimum":55,"required":1800,"slot_length":600},"slot":{"start":"2027-01-04T09:00:00Z","end":"2027-01-04T09:10:00Z","is_watched":true},"piles":[{"name":"north","probes":[{"name":"head","reading":{"celsius":61.5,"at":"2027-01-04T09:00:00Z"}}],"streak":{"since":"2027-01-04T09:00:00Z","credit":600}}]},"certificates":[]}`,
  `{"type":"slot","finished":{"terms":{"minimum":55,"required":1800,"slot_length":600},"slot":{"start":"2027-01-04T09:10:00Z","end":"2027-01-04T09:20:00Z","is_watched":true},"piles":[{"name":"north","probes":[{"name":"head","reading":{"celsius":61.5,"at":"2027-01-04T09:10:00Z"}}],"streak":{"since":"2027-01-04T09:00:00Z","credit":1200}}]},"certificates":[]}`,
  `{"type":"slot","finished":{"terms":{"minimum":55,"required":1800,"slot_length":600},"slot":{"start":"2027-01-04T09:20:00Z","end":"2027-01-04T09:30:00Z","is_watched":true},"piles":[{"name":"north","probes":[{"name":"head","reading":{"celsius":61.5,"at":"2027-01-04T09:20:00Z"}}],"streak":{"since":"2027-01-04T09:00:00Z","credit":1800}}]},"certificates":[{"pile":"north","probes":["head"],"terms":{"minimum":55,"required":1800,"slot_length":600},"from":"2027-01-04T09:00:00Z","to":"2027-01-04T09:30:00Z","credit":1800}]}`,
  "",
]

// The slots aren't whole seconds, and a probe has a line break in its name.
pub const odd_names: List<Text> = [
  `{"type":"start","at":"2027-01-04T08:00:00Z"}`,
  `{"type":"slot","finished":{"terms":{"minimum":55.5,"required":3.6,"slot_length":1.5},"slot":{"start":"2027-01-04T08:00:00Z","end":"2027-01-04T08:00:01.500Z","is_watched":true},"piles":[{"name":"east","probes":[{"name":"a\nwest","reading":{"celsius":61.5,"at":"2027-01-04T08:00:00Z"}},{"name":"b","reading":{"celsius":61.5,"at":"2027-01-04T08:00:00Z"}}],"streak":{"since":"2027-01-04T08:00:00Z","credit":1.5}}]},"certificates":[]}`,
  `{"type":"slot","finished":{"terms":{"minimum":55.5,"required":3.6,"slot_length":1.5},"slot":{"start":"2027-01-04T08:00:01.500Z","end":"2027-01-04T08:00:03Z","is_watched":true},"piles":[{"name":"east","probes":[{"name":"a\nwest","reading":{"celsius":61.5,"at":"2027-01-04T08:00:01.500Z"}},{"name":"b","reading":{"celsius":61.5,"at":"2027-01-04T08:00:01.500Z"}}],"streak":{"since":"2027-01-04T08:00:00Z","credit":3.0}}]},"certificates":[]}`,
  `{"type":"slot","finished":{"terms":{"minimum":55.5,"required":3.6,"slot_length":1.5},"slot":{"start":"2027-01-04T08:00:03Z","end":"2027-01-04T08:00:04.500Z","is_watched":true},"piles":[{"name":"east","probes":[{"name":"a\nwest","reading":{"celsius":61.5,"at":"2027-01-04T08:00:03Z"}},{"name":"b","reading":{"celsius":61.5,"at":"2027-01-04T08:00:03Z"}}],"streak":{"since":"2027-01-04T08:00:00Z","credit":4.5}}]},"certificates":[{"pile":"east","probes":["a\nwest","b"],"terms":{"minimum":55.5,"required":3.6,"slot_length":1.5},"from":"2027-01-04T08:00:00Z","to":"2027-01-04T08:00:04.500Z","credit":4.5}]}`,
  "",
]

// These terms and this reading would now be refused, and the last line is cut off.
pub const refused_terms: List<Text> = [
  `{"type":"start","at":"2027-01-04T08:00:00Z"}`,
  `{"type":"slot","finished":{"terms":{"minimum":131,"required":259200,"slot_length":259200},"slot":{"start":"2027-01-04T08:00:00Z","end":"2027-01-07T08:00:00Z","is_watched":true},"piles":[{"name":"south","probes":[{"name":"core","reading":{"celsius":850,"at":"2027-01-04T08:00:00Z"}}],"streak":{"since":"2027-01-04T08:00:00Z","credit":259200}}]},"certificates":[{"pile":"south","probes":["core"],"terms":{"minimum":131,"required":259200,"slot_length":259200},"from":"2027-01-04T08:00:00Z","to":"2027-01-07T08:00:00Z","credit":259200}]}`,
  `{"type":"slot","fini`,
]

// East is certified and has cooled since, two piles are heating, and west is cold.
pub const four_piles: List<Text> = [
  `{"type":"start","at":"2027-01-04T08:00:00Z"}`,
  `{"type":"slot","finished":{"terms":{"minimum":55,"required":1800,"slot_length":600},"slot":{"start":"2027-01-04T08:00:00Z","end":"2027-01-04T08:10:00Z","is_watched":true},"piles":[{"name":"north","probes":[{"name":"head","reading":{"celsius":61,"at":"2027-01-04T08:00:00Z"}},{"name":"tail","reading":{"celsius":50,"at":"2027-01-04T08:00:00Z"}}]},{"name":"south","probes":[{"name":"core","reading":{"celsius":60,"at":"2027-01-04T08:00:00Z"}}],"streak":{"since":"2027-01-04T08:00:00Z","credit":600}},{"name":"east","probes":[{"name":"core","reading":{"celsius":62,"at":"2027-01-04T08:00:00Z"}}],"streak":{"since":"2027-01-04T08:00:00Z","credit":600}},{"name":"west","probes":[{"name":"core","reading":{"celsius":60,"at":"2027-01-04T08:00:00Z"}}],"streak":{"since":"2027-01-04T08:00:00Z","credit":600}}]},"certificates":[]}`,
  `{"type":"slot","finished":{"terms":{"minimum":55,"required":1800,"slot_length":600},"slot":{"start":"2027-01-04T08:10:00Z","end":"2027-01-04T08:20:00Z","is_watched":true},"piles":[{"name":"north","probes":[{"name":"head","reading":{"celsius":61,"at":"2027-01-04T08:10:00Z"}},{"name":"tail","reading":{"celsius":54.999,"at":"2027-01-04T08:10:00Z"}}]},{"name":"south","probes":[{"name":"core","reading":{"celsius":60,"at":"2027-01-04T08:10:00Z"}}],"streak":{"since":"2027-01-04T08:00:00Z","credit":1200}},{"name":"east","probes":[{"name":"core","reading":{"celsius":62,"at":"2027-01-04T08:10:00Z"}}],"streak":{"since":"2027-01-04T08:00:00Z","credit":1200}},{"name":"west","probes":[{"name":"core","reading":{"celsius":60,"at":"2027-01-04T08:10:00Z"}}],"streak":{"since":"2027-01-04T08:00:00Z","credit":1200}}]},"certificates":[]}`,
  `{"type":"slot","finished":{"terms":{"minimum":55,"required":1800,"slot_length":600},"slot":{"start":"2027-01-04T08:20:00Z","end":"2027-01-04T08:30:00Z","is_watched":true},"piles":[{"name":"north","probes":[{"name":"head","reading":{"celsius":61,"at":"2027-01-04T08:20:00Z"}},{"name":"tail","reading":{"celsius":55,"at":"2027-01-04T08:20:00Z"}}],"streak":{"since":"2027-01-04T08:20:00Z","credit":600}},{"name":"south","probes":[{"name":"core"}]},{"name":"east","probes":[{"name":"core","reading":{"celsius":62,"at":"2027-01-04T08:20:00Z"}}],"streak":{"since":"2027-01-04T08:00:00Z","credit":1800}},{"name":"west","probes":[{"name":"core","reading":{"celsius":20,"at":"2027-01-04T08:20:00Z"}}]}]},"certificates":[{"pile":"east","probes":["core"],"terms":{"minimum":55,"required":1800,"slot_length":600},"from":"2027-01-04T08:00:00Z","to":"2027-01-04T08:30:00Z","credit":1800}]}`,
  `{"type":"slot","finished":{"terms":{"minimum":55,"required":1800,"slot_length":600},"slot":{"start":"2027-01-04T08:30:00Z","end":"2027-01-04T08:40:00Z","is_watched":true},"piles":[{"name":"north","probes":[{"name":"head","reading":{"celsius":61,"at":"2027-01-04T08:30:00Z"}},{"name":"tail","reading":{"celsius":58,"at":"2027-01-04T08:30:00Z"}}],"streak":{"since":"2027-01-04T08:20:00Z","credit":1200}},{"name":"south","probes":[{"name":"core","reading":{"celsius":60,"at":"2027-01-04T08:30:00Z"}}],"streak":{"since":"2027-01-04T08:30:00Z","credit":600}},{"name":"east","probes":[{"name":"core","reading":{"celsius":40,"at":"2027-01-04T08:30:00Z"}}]},{"name":"west","probes":[{"name":"core","reading":{"celsius":21,"at":"2027-01-04T08:30:00Z"}}]}]},"certificates":[]}`,
  "",
]

// East is certified, and then the terms and the piles change. The last line is cut off.
pub const stricter_terms: List<Text> = [
  `{"type":"start","at":"2027-01-04T08:00:00Z"}`,
  `{"type":"slot","finished":{"terms":{"minimum":55,"required":1800,"slot_length":600},"slot":{"start":"2027-01-04T08:00:00Z","end":"2027-01-04T08:10:00Z","is_watched":true},"piles":[{"name":"east","probes":[{"name":"core","reading":{"celsius":62,"at":"2027-01-04T08:00:00Z"}}],"streak":{"since":"2027-01-04T08:00:00Z","credit":600}},{"name":"gone","probes":[{"name":"core","reading":{"celsius":62,"at":"2027-01-04T08:00:00Z"}}],"streak":{"since":"2027-01-04T08:00:00Z","credit":600}}]},"certificates":[]}`,
  `{"type":"slot","finished":{"terms":{"minimum":55,"required":1800,"slot_length":600},"slot":{"start":"2027-01-04T08:10:00Z","end":"2027-01-04T08:20:00Z","is_watched":true},"piles":[{"name":"east","probes":[{"name":"core","reading":{"celsius":62,"at":"2027-01-04T08:10:00Z"}}],"streak":{"since":"2027-01-04T08:00:00Z","credit":1200}},{"name":"gone","probes":[{"name":"core","reading":{"celsius":62,"at":"2027-01-04T08:10:00Z"}}],"streak":{"since":"2027-01-04T08:00:00Z","credit":1200}}]},"certificates":[]}`,
  `{"type":"slot","finished":{"terms":{"minimum":55,"required":1800,"slot_length":600},"slot":{"start":"2027-01-04T08:20:00Z","end":"2027-01-04T08:30:00Z","is_watched":true},"piles":[{"name":"east","probes":[{"name":"core","reading":{"celsius":62,"at":"2027-01-04T08:20:00Z"}}],"streak":{"since":"2027-01-04T08:00:00Z","credit":1800}},{"name":"gone","probes":[{"name":"core","reading":{"celsius":30,"at":"2027-01-04T08:20:00Z"}}]}]},"certificates":[{"pile":"east","probes":["core"],"terms":{"minimum":55,"required":1800,"slot_length":600},"from":"2027-01-04T08:00:00Z","to":"2027-01-04T08:30:00Z","credit":1800}]}`,
  `{"type":"start","at":"2027-01-04T09:00:00Z"}`,
  `{"type":"slot","finished":{"terms":{"minimum":60,"required":3600,"slot_length":600},"slot":{"start":"2027-01-04T09:00:00Z","end":"2027-01-04T09:10:00Z","is_watched":true},"piles":[{"name":"east","probes":[{"name":"core","reading":{"celsius":62,"at":"2027-01-04T09:00:00Z"}}],"streak":{"since":"2027-01-04T09:00:00Z","credit":600}},{"name":"a\nb","probes":[{"name":"core","reading":{"celsius":59,"at":"2027-01-04T09:00:00Z"}}]}]},"certificates":[]}`,
  `{"type":"slot","finished":{"terms":{"minimum":60,"required":3600,"slot_length":600},"slot":{"start":"2027-01-04T09:10:00Z","end":"2027-01-04T09:20:00Z","is_watched":true},"piles":[{"name":"east","probes":[{"name":"core","reading":{"celsius":62,"at":"2027-01-04T09:10:00Z"}}],"streak":{"since":"2027-01-04T09:00:00Z","credit":1200}},{"name":"a\nb","probes":[{"name":"core","reading":{"celsius":59,"at":"2027-01-04T09:10:00Z"}}]}]},"certificates":[]}`,
  `{"type":"slot","finished":{"terms":{"minimum":60,"required":3600,"slot_length":600},"slot":{"start":"2027-01-04T09:20:00Z","end":"2027-01-04T09:30:00Z","is_watched":true},"piles":[{"name":"east","probes":[{"name":"core","reading":{"celsius":62,"at":"2027-01-04T09:20:00Z"}}],"streak":{"since":"2027-01-04T09:00:00Z","credit":1800}},{"name":"a\nb","probes":[{"name":"core","reading":{"celsius":60,"at":"2027-01-04T09:20:00Z"}}],"streak":{"since":"2027-01-04T09:20:00Z","credit":600}}]},"certificates":[]}`,
  `{"type":"slot","fini`,
]

// North, south and west have a stretch from 8:00 to 8:30. South has stayed hot since, and the other
// three have streaks from 8:40.
pub const reheated: List<Text> = [
  `{"type":"start","at":"2026-11-02T08:00:00Z"}`,
  `{"type":"slot","finished":{"terms":{"minimum":55,"required":1800,"slot_length":600,"turns":1},"slot":{"start":"2026-11-02T08:00:00Z","end":"2026-11-02T08:10:00Z","is_watched":true},"piles":[{"name":"north","probes":[{"name":"core","reading":{"celsius":61,"at":"2026-11-02T08:00:00Z"}}],"streak":{"since":"2026-11-02T08:00:00Z","credit":600}},{"name":"south","probes":[{"name":"core","reading":{"celsius":63,"at":"2026-11-02T08:00:00Z"}}],"streak":{"since":"2026-11-02T08:00:00Z","credit":600}},{"name":"east","probes":[{"name":"core","reading":{"celsius":40,"at":"2026-11-02T08:00:00Z"}}]},{"name":"west","probes":[{"name":"core","reading":{"celsius":60,"at":"2026-11-02T08:00:00Z"}}],"streak":{"since":"2026-11-02T08:00:00Z","credit":600}}]},"certificates":[]}`,
  `{"type":"slot","finished":{"terms":{"minimum":55,"required":1800,"slot_length":600,"turns":1},"slot":{"start":"2026-11-02T08:10:00Z","end":"2026-11-02T08:20:00Z","is_watched":true},"piles":[{"name":"north","probes":[{"name":"core","reading":{"celsius":62,"at":"2026-11-02T08:10:00Z"}}],"streak":{"since":"2026-11-02T08:00:00Z","credit":1200}},{"name":"south","probes":[{"name":"core","reading":{"celsius":63,"at":"2026-11-02T08:10:00Z"}}],"streak":{"since":"2026-11-02T08:00:00Z","credit":1200}},{"name":"east","probes":[{"name":"core","reading":{"celsius":44,"at":"2026-11-02T08:10:00Z"}}]},{"name":"west","probes":[{"name":"core","reading":{"celsius":60,"at":"2026-11-02T08:10:00Z"}}],"streak":{"since":"2026-11-02T08:00:00Z","credit":1200}}]},"certificates":[]}`,
  `{"type":"slot","finished":{"terms":{"minimum":55,"required":1800,"slot_length":600,"turns":1},"slot":{"start":"2026-11-02T08:20:00Z","end":"2026-11-02T08:30:00Z","is_watched":true},"piles":[{"name":"north","probes":[{"name":"core","reading":{"celsius":62,"at":"2026-11-02T08:20:00Z"}}],"streak":{"since":"2026-11-02T08:00:00Z","credit":1800}},{"name":"south","probes":[{"name":"core","reading":{"celsius":64,"at":"2026-11-02T08:20:00Z"}}],"streak":{"since":"2026-11-02T08:00:00Z","credit":1800}},{"name":"east","probes":[{"name":"core","reading":{"celsius":48,"at":"2026-11-02T08:20:00Z"}}]},{"name":"west","probes":[{"name":"core","reading":{"celsius":61,"at":"2026-11-02T08:20:00Z"}}],"streak":{"since":"2026-11-02T08:00:00Z","credit":1800}}]},"certificates":[]}`,
  `{"type":"slot","finished":{"terms":{"minimum":55,"required":1800,"slot_length":600,"turns":1},"slot":{"start":"2026-11-02T08:30:00Z","end":"2026-11-02T08:40:00Z","is_watched":true},"piles":[{"name":"north","probes":[{"name":"core","reading":{"celsius":38,"at":"2026-11-02T08:30:00Z"}}]},{"name":"south","probes":[{"name":"core","reading":{"celsius":64,"at":"2026-11-02T08:30:00Z"}}],"streak":{"since":"2026-11-02T08:00:00Z","credit":2400}},{"name":"east","probes":[{"name":"core","reading":{"celsius":52,"at":"2026-11-02T08:30:00Z"}}]},{"name":"west","probes":[{"name":"core","reading":{"celsius":35,"at":"2026-11-02T08:30:00Z"}}]}]},"certificates":[]}`,
  `{"type":"slot","finished":{"terms":{"minimum":55,"required":1800,"slot_length":600,"turns":1},"slot":{"start":"2026-11-02T08:40:00Z","end":"2026-11-02T08:50:00Z","is_watched":true},"piles":[{"name":"north","probes":[{"name":"core","reading":{"celsius":56,"at":"2026-11-02T08:40:00Z"}}],"streak":{"since":"2026-11-02T08:40:00Z","credit":600}},{"name":"south","probes":[{"name":"core","reading":{"celsius":58,"at":"2026-11-02T08:40:00Z"}}],"streak":{"since":"2026-11-02T08:00:00Z","credit":3000}},{"name":"east","probes":[{"name":"core","reading":{"celsius":56,"at":"2026-11-02T08:40:00Z"}}],"streak":{"since":"2026-11-02T08:40:00Z","credit":600}},{"name":"west","probes":[{"name":"core","reading":{"celsius":57,"at":"2026-11-02T08:40:00Z"}}],"streak":{"since":"2026-11-02T08:40:00Z","credit":600}}]},"certificates":[]}`,
  `{"type":"slot","finished":{"terms":{"minimum":55,"required":1800,"slot_length":600,"turns":1},"slot":{"start":"2026-11-02T08:50:00Z","end":"2026-11-02T09:00:00Z","is_watched":true},"piles":[{"name":"north","probes":[{"name":"core","reading":{"celsius":59,"at":"2026-11-02T08:50:00Z"}}],"streak":{"since":"2026-11-02T08:40:00Z","credit":1200}},{"name":"south","probes":[{"name":"core","reading":{"celsius":60,"at":"2026-11-02T08:50:00Z"}}],"streak":{"since":"2026-11-02T08:00:00Z","credit":3600}},{"name":"east","probes":[{"name":"core","reading":{"celsius":58,"at":"2026-11-02T08:50:00Z"}}],"streak":{"since":"2026-11-02T08:40:00Z","credit":1200}},{"name":"west","probes":[{"name":"core","reading":{"celsius":58,"at":"2026-11-02T08:50:00Z"}}],"streak":{"since":"2026-11-02T08:40:00Z","credit":1200}}]},"certificates":[]}`,
  "",
]

// North has two of its three stretches, with a turning between them. South joins in the last slot.
pub const two_stretches: List<Text> = [
  `{"type":"start","at":"2026-11-02T08:00:00.000Z"}`,
  `{"type":"slot","finished":{"terms":{"minimum":55,"required":1800,"slot_length":600,"turns":2},"slot":{"start":"2026-11-02T08:00:00.000Z","end":"2026-11-02T08:10:00.000Z","is_watched":true},"piles":[{"name":"north","probes":[{"name":"core","reading":{"celsius":60,"at":"2026-11-02T08:00:00.000Z"}}],"streak":{"since":"2026-11-02T08:00:00.000Z","credit":600}}]},"certificates":[]}`,
  `{"type":"slot","finished":{"terms":{"minimum":55,"required":1800,"slot_length":600,"turns":2},"slot":{"start":"2026-11-02T08:10:00.000Z","end":"2026-11-02T08:20:00.000Z","is_watched":true},"piles":[{"name":"north","probes":[{"name":"core","reading":{"celsius":60,"at":"2026-11-02T08:10:00.000Z"}}],"streak":{"since":"2026-11-02T08:00:00.000Z","credit":1200}}]},"certificates":[]}`,
  `{"type":"slot","finished":{"terms":{"minimum":55,"required":1800,"slot_length":600,"turns":2},"slot":{"start":"2026-11-02T08:20:00.000Z","end":"2026-11-02T08:30:00.000Z","is_watched":true},"piles":[{"name":"north","probes":[{"name":"core","reading":{"celsius":60,"at":"2026-11-02T08:20:00.000Z"}}],"streak":{"since":"2026-11-02T08:00:00.000Z","credit":1800}}]},"certificates":[]}`,
  `{"type":"turning","pile":"north","at":"2026-11-02T08:35:00.000Z"}`,
  `{"type":"slot","finished":{"terms":{"minimum":55,"required":1800,"slot_length":600,"turns":2},"slot":{"start":"2026-11-02T08:30:00.000Z","end":"2026-11-02T08:40:00.000Z","is_watched":true},"piles":[{"name":"north","probes":[{"name":"core","reading":{"celsius":60,"at":"2026-11-02T08:30:00.000Z"}}]}],"turnings":[{"pile":"north","at":"2026-11-02T08:35:00.000Z"}]},"certificates":[]}`,
  `{"type":"slot","finished":{"terms":{"minimum":55,"required":1800,"slot_length":600,"turns":2},"slot":{"start":"2026-11-02T08:40:00.000Z","end":"2026-11-02T08:50:00.000Z","is_watched":true},"piles":[{"name":"north","probes":[{"name":"core","reading":{"celsius":60,"at":"2026-11-02T08:40:00.000Z"}}],"streak":{"since":"2026-11-02T08:40:00.000Z","credit":600}}]},"certificates":[]}`,
  `{"type":"slot","finished":{"terms":{"minimum":55,"required":1800,"slot_length":600,"turns":2},"slot":{"start":"2026-11-02T08:50:00.000Z","end":"2026-11-02T09:00:00.000Z","is_watched":true},"piles":[{"name":"north","probes":[{"name":"core","reading":{"celsius":60,"at":"2026-11-02T08:50:00.000Z"}}],"streak":{"since":"2026-11-02T08:40:00.000Z","credit":1200}}]},"certificates":[]}`,
  `{"type":"slot","finished":{"terms":{"minimum":55,"required":1800,"slot_length":600,"turns":2},"slot":{"start":"2026-11-02T09:00:00.000Z","end":"2026-11-02T09:10:00.000Z","is_watched":true},"piles":[{"name":"north","probes":[{"name":"core","reading":{"celsius":60,"at":"2026-11-02T09:00:00.000Z"}}],"streak":{"since":"2026-11-02T08:40:00.000Z","credit":1800}}]},"certificates":[]}`,
  `{"type":"start","at":"2026-11-02T09:10:00.000Z"}`,
  `{"type":"slot","finished":{"terms":{"minimum":55,"required":1800,"slot_length":600,"turns":2},"slot":{"start":"2026-11-02T09:10:00.000Z","end":"2026-11-02T09:20:00.000Z","is_watched":true},"piles":[{"name":"north","probes":[{"name":"core","reading":{"celsius":60,"at":"2026-11-02T09:10:00.000Z"}}],"streak":{"since":"2026-11-02T09:10:00.000Z","credit":600}},{"name":"south","probes":[{"name":"core","reading":{"celsius":60,"at":"2026-11-02T09:10:00.000Z"}}],"streak":{"since":"2026-11-02T09:10:00.000Z","credit":600}}]},"certificates":[]}`,
  "",
]

// North is certified through a turning and then cools, and south is in its second stretch.
pub const cooled: List<Text> = [
  `{"type":"start","at":"2026-11-02T08:00:00.000Z"}`,
  `{"type":"slot","finished":{"terms":{"minimum":55,"required":1800,"slot_length":600,"turns":1},"slot":{"start":"2026-11-02T08:00:00.000Z","end":"2026-11-02T08:10:00.000Z","is_watched":true},"piles":[{"name":"north","probes":[{"name":"core","reading":{"celsius":60,"at":"2026-11-02T08:00:00.000Z"}}],"streak":{"since":"2026-11-02T08:00:00.000Z","credit":600}},{"name":"south","probes":[{"name":"core","reading":{"celsius":20,"at":"2026-11-02T08:00:00.000Z"}}]}]},"certificates":[]}`,
  `{"type":"slot","finished":{"terms":{"minimum":55,"required":1800,"slot_length":600,"turns":1},"slot":{"start":"2026-11-02T08:10:00.000Z","end":"2026-11-02T08:20:00.000Z","is_watched":true},"piles":[{"name":"north","probes":[{"name":"core","reading":{"celsius":60,"at":"2026-11-02T08:10:00.000Z"}}],"streak":{"since":"2026-11-02T08:00:00.000Z","credit":1200}},{"name":"south","probes":[{"name":"core","reading":{"celsius":20,"at":"2026-11-02T08:10:00.000Z"}}]}]},"certificates":[]}`,
  `{"type":"slot","finished":{"terms":{"minimum":55,"required":1800,"slot_length":600,"turns":1},"slot":{"start":"2026-11-02T08:20:00.000Z","end":"2026-11-02T08:30:00.000Z","is_watched":true},"piles":[{"name":"north","probes":[{"name":"core","reading":{"celsius":60,"at":"2026-11-02T08:20:00.000Z"}}],"streak":{"since":"2026-11-02T08:00:00.000Z","credit":1800}},{"name":"south","probes":[{"name":"core","reading":{"celsius":20,"at":"2026-11-02T08:20:00.000Z"}}]}]},"certificates":[]}`,
  `{"type":"turning","pile":"north","at":"2026-11-02T08:35:00.000Z"}`,
  `{"type":"slot","finished":{"terms":{"minimum":55,"required":1800,"slot_length":600,"turns":1},"slot":{"start":"2026-11-02T08:30:00.000Z","end":"2026-11-02T08:40:00.000Z","is_watched":true},"piles":[{"name":"north","probes":[{"name":"core","reading":{"celsius":60,"at":"2026-11-02T08:30:00.000Z"}}]},{"name":"south","probes":[{"name":"core","reading":{"celsius":60,"at":"2026-11-02T08:30:00.000Z"}}],"streak":{"since":"2026-11-02T08:30:00.000Z","credit":600}}],"turnings":[{"pile":"north","at":"2026-11-02T08:35:00.000Z"}]},"certificates":[]}`,
  `{"type":"slot","finished":{"terms":{"minimum":55,"required":1800,"slot_length":600,"turns":1},"slot":{"start":"2026-11-02T08:40:00.000Z","end":"2026-11-02T08:50:00.000Z","is_watched":true},"piles":[{"name":"north","probes":[{"name":"core","reading":{"celsius":60,"at":"2026-11-02T08:40:00.000Z"}}],"streak":{"since":"2026-11-02T08:40:00.000Z","credit":600}},{"name":"south","probes":[{"name":"core","reading":{"celsius":60,"at":"2026-11-02T08:40:00.000Z"}}],"streak":{"since":"2026-11-02T08:30:00.000Z","credit":1200}}]},"certificates":[]}`,
  `{"type":"slot","finished":{"terms":{"minimum":55,"required":1800,"slot_length":600,"turns":1},"slot":{"start":"2026-11-02T08:50:00.000Z","end":"2026-11-02T09:00:00.000Z","is_watched":true},"piles":[{"name":"north","probes":[{"name":"core","reading":{"celsius":60,"at":"2026-11-02T08:50:00.000Z"}}],"streak":{"since":"2026-11-02T08:40:00.000Z","credit":1200}},{"name":"south","probes":[{"name":"core","reading":{"celsius":60,"at":"2026-11-02T08:50:00.000Z"}}],"streak":{"since":"2026-11-02T08:30:00.000Z","credit":1800}}]},"certificates":[]}`,
  `{"type":"turning","pile":"south","at":"2026-11-02T09:05:00.000Z"}`,
  `{"type":"slot","finished":{"terms":{"minimum":55,"required":1800,"slot_length":600,"turns":1},"slot":{"start":"2026-11-02T09:00:00.000Z","end":"2026-11-02T09:10:00.000Z","is_watched":true},"piles":[{"name":"north","probes":[{"name":"core","reading":{"celsius":60,"at":"2026-11-02T09:00:00.000Z"}}],"streak":{"since":"2026-11-02T08:40:00.000Z","credit":1800}},{"name":"south","probes":[{"name":"core","reading":{"celsius":60,"at":"2026-11-02T09:00:00.000Z"}}]}],"turnings":[{"pile":"south","at":"2026-11-02T09:05:00.000Z"}]},"certificates":[{"pile":"north","probes":["core"],"terms":{"minimum":55,"required":1800,"slot_length":600,"turns":1},"from":"2026-11-02T08:40:00.000Z","to":"2026-11-02T09:10:00.000Z","credit":1800,"earlier":[{"stretch":{"from":"2026-11-02T08:00:00.000Z","to":"2026-11-02T08:30:00.000Z","credit":1800},"turned_at":"2026-11-02T08:35:00.000Z"}]}]}`,
  `{"type":"slot","finished":{"terms":{"minimum":55,"required":1800,"slot_length":600,"turns":1},"slot":{"start":"2026-11-02T09:10:00.000Z","end":"2026-11-02T09:20:00.000Z","is_watched":true},"piles":[{"name":"north","probes":[{"name":"core","reading":{"celsius":20,"at":"2026-11-02T09:10:00.000Z"}}]},{"name":"south","probes":[{"name":"core","reading":{"celsius":60,"at":"2026-11-02T09:10:00.000Z"}}],"streak":{"since":"2026-11-02T09:10:00.000Z","credit":600}}]},"certificates":[]}`,
  `{"type":"slot","finished":{"terms":{"minimum":55,"required":1800,"slot_length":600,"turns":1},"slot":{"start":"2026-11-02T09:20:00.000Z","end":"2026-11-02T09:30:00.000Z","is_watched":true},"piles":[{"name":"north","probes":[{"name":"core","reading":{"celsius":20,"at":"2026-11-02T09:20:00.000Z"}}]},{"name":"south","probes":[{"name":"core","reading":{"celsius":60,"at":"2026-11-02T09:20:00.000Z"}}],"streak":{"since":"2026-11-02T09:10:00.000Z","credit":1200}}]},"certificates":[]}`,
  "",
]
