// Asks one probe for its temperature, over HTTP.
import json { Json }
import tasks
import web
import ./pile { Believable, Reading }
import ./terms { Celsius, SlotLength, max_celsius }

// Keeps a probe that babbles from filling the memory.
const max_answer_bytes = 64 << 10

// How long one try may take, and how long to wait before the next.
pub data Pacing { timeout: Duration, pause: Duration }

// Unless the operator chooses the timeout, it leaves room for four tries in even a short slot.
pub fn Pacing.new(slot_length: SlotLength, timeout: Duration?) -> Pacing {
  Pacing { timeout: timeout else min(10s, slot_length / 5), pause: min(5s, slot_length / 20) }
}

pub type Answer = reading(Believable) | no_reading(why: Text)

data Body is Json { celsius: F64 }

// Tries until the probe gives a reading or the task is canceled. A cold reading is final too.
pub fn poll(url: Url, pacing: Pacing) -> Answer {
  var answer = ask(url, pacing.timeout)
  while answer is :no_reading(_) and tasks.sleep(pacing.pause) is :woke {
    latest = ask(url, pacing.timeout)

    // Why an earlier try failed says more than that the last one was cut off.
    if latest is :reading(_) or not tasks.is_canceled() { answer = latest }
  }

  answer
}

fn ask(url: Url, timeout: Duration) -> Answer {
  // Each try has a connection of its own, so a late answer can't be taken for a later try's.
  request = web.Request {
    headers: [("connection", "close"), ("cache-control", "no-cache")],
    timeout,
    max_body: max_answer_bytes,
    allow_close_delimited: true,  // JSON that's cut short doesn't parse.
  }

  match web.send(url, request) {
    :response(response) if response.status != 200 => :no_reading("status {response.status}")
    :response(response) => parse_answer(response.body, Clock.now())
    :timed_out | :canceled(_) => :no_reading("no answer in time")

    // The library's words for these give limits of its own, which aren't in force.
    :truncated(_, :timed_out | :stalled | :out_of_time) => :no_reading("no answer in time")
    failure => :no_reading(failure.describe())
  }
}

// Rounds down, so that a reading just under the minimum isn't lifted to it.
fn parse_answer(answer: [u8], at: Moment) -> Answer {
  garbled = Answer.no_reading("not a temperature")
  body = json.decode_strict<Body>(answer, ignores_unknown_names: true) catch _ { return garbled }
  match Celsius.from_float(body.celsius, :floor) {
    some(celsius) if celsius <= max_celsius => :reading(Reading { celsius, at })
    none if body.celsius < 0.0 => garbled  // It's too far below zero for the record to hold.
    else => :no_reading("{body.celsius} C is too hot to believe")
  }
}
