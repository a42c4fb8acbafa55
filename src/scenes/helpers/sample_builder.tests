// Builds a record for a test to start from. It shares no code with the program, so the program
// can't change the format unnoticed.
//
// A sample covers one day, in slots of ten minutes. Its times are written as in "08:35".
import json
import time

const slot_length = 10m

pub data Terms { minimum: Int = 55, required: Duration = 30m, turns: Int = 0 }

// One pile in one slot. Every probe has the same reading.
pub data Row {
  pile: Text,
  probes: List<Text> = ["core"],
  celsius: Text? = none,
  since: Text? = none,
  turned_at: Text? = none,
  certified_after: List<Earlier>? = none,
}

// A stretch before a certificate's last, and the turning that followed it.
pub data Earlier { from: Text, to: Text, turned_at: Text }

// The streak has credit for all the time from `since` to the slot's end.
pub fn hot(pile: Str, since: Str, celsius: Str = "60") -> Row { Row { pile, celsius, since } }
pub fn cold(pile: Str, celsius: Str = "20") -> Row { Row { pile, celsius } }
pub fn silent(pile: Str) -> Row { Row { pile } }

// The pile is hot, but loses its streak to a turning that the slot lists.
pub fn turned(pile: Str, at: Str) -> Row { Row { pile, celsius: "60", turned_at: at } }

pub fn Row.read_at(self, probes: [Text]) -> Row { Row { ..self, probes } }

// The slot certifies the pile, with its streak as the last stretch.
pub fn Row.certified(self, after: [Earlier] = []) -> Row { Row { ..self, certified_after: after } }

// A slot's line is saved at the slot's end.
data Line { saved_at: Moment, text: Text }

pub type Sample { day: Text, terms: Terms, lines: List<Line> = [] }

// Begins with the worker's start, at 08:00.
pub fn Sample.new(day: Str, terms: Terms = Terms {}) -> Sample {
  var sample = Sample { day, terms }
  sample.add_start("08:00", terms)
  sample
}

pub fn Sample.text(self) -> Text { joined(@lines) }

// Returns the record as it stood at this time.
pub fn Sample.until(self, at: Str) -> Text {
  joined(@lines.filter(line => line.saved_at <= @moment(at)))
}

pub fn Sample.after(self, at: Str) -> Text {
  joined(@lines.filter(line => line.saved_at > @moment(at)))
}

pub fn Sample.line_saved_at(self, at: Str) -> Text {
  joined(@lines.filter(line => line.saved_at == @moment(at)))
}

fn joined(lines: [Line]) -> Text { lines.map(line => "{line.text}\n").join("") }

pub fn Sample.moment(self, at: Str) -> Moment {
  time.parse("{@day}T{at}:00Z") else panic("{at} isn't a time of day")
}

fn Sample.stamp(self, at: Str) -> Text { "{@moment(at)}" }

pub fn Sample.add_start(edit self, at: Str, terms: Terms) {
  @terms = terms
  @add(@moment(at), entry("start").text("at", @stamp(at)))
}

pub fn Sample.add_turning(edit self, pile: Str, at: Str) {
  @add(@moment(at), entry("turning").text("pile", pile).text("at", @stamp(at)))
}

pub fn Sample.add_late_turning(
  edit self,
  pile: Str,
  at: Str,
  entered_at: Str,
  is_extra: Bool = false,
) {
  var line = entry("turning").text("pile", pile).text("at", @stamp(at))
  if is_extra { line = line.bool("is_extra", true) }
  @add(@moment(entered_at), line.text("entered_at", @stamp(entered_at)))
}

pub fn Sample.add_slot(edit self, starts_at: Str, rows: [Row]) {
  start = @moment(starts_at)
  end = start + slot_length
  slot = json.object().text("start", "{start}").text("end", "{end}").bool("is_watched", true)
  var finished = json
    .object()
    .object("terms", @terms.as_json())
    .object("slot", slot)
    .raw_list("piles", rows.map(row => @pile_json(row, start, end)))
  turnings = rows.filter_map(row => {
    json.object().text("pile", row.pile).text("at", @stamp(try row.turned_at)).finish()
  })

  if not turnings.is_empty() { finished = finished.raw_list("turnings", turnings) }
  certificates = rows.filter_map(row => @certificate_json(row, end))
  @add(end, entry("slot").object("finished", finished).raw_list("certificates", certificates))
}

fn entry(kind: Str) -> json.Writer { json.object().text("type", kind) }

fn Sample.add(edit self, saved_at: Moment, take line: json.Writer) {
  @lines.push(Line { saved_at, text: line.finish() })
}

fn Terms.as_json(self) -> json.Writer {
  terms = json.object()
    .int("minimum", @minimum)
    .int("required", @required.seconds())
    .int("slot_length", slot_length.seconds())
  if @turns == 0 { terms } else { terms.int("turns", @turns) }
}

fn Sample.pile_json(self, row: Row, start: Moment, end: Moment) -> Text {
  probes = row.probes.map(name => {
    probe = json.object().text("name", name)
    celsius = row.celsius else return probe.finish()
    probe.object("reading", json.object().raw("celsius", celsius).text("at", "{start}")).finish()
  })

  pile = json.object().text("name", row.pile).raw_list("probes", probes)
  since = @moment(row.since else return pile.finish())
  streak = json.object().text("since", "{since}").int("credit", (end - since).seconds())
  pile.object("streak", streak).finish()
}

fn Sample.certificate_json(self, row: Row, end: Moment) -> Text? {
  earlier = (try row.certified_after).map(each => {
    stretch = with_stretch(json.object(), @moment(each.from), @moment(each.to))
    json.object().object("stretch", stretch).text("turned_at", @stamp(each.turned_at)).finish()
  })

  since = @moment(row.since else panic("only a streak can be certified"))
  subject = json.object().text("pile", row.pile).texts("probes", row.probes)
  certificate = with_stretch(subject.object("terms", @terms.as_json()), since, end)
  if earlier.is_empty() { return certificate.finish() }
  certificate.raw_list("earlier", earlier).finish()
}

fn with_stretch(take object: json.Writer, from: Moment, to: Moment) -> json.Writer {
  object.text("from", "{from}").text("to", "{to}").int("credit", (to - from).seconds())
}
