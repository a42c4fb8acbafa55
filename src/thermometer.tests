import web { FakeHttp }

fn parse_celsius(body: Str) -> Celsius? {
  if parse_answer(body, Moment.from_seconds(0)) is :reading(reading) {
    reading.celsius
  } else {
    none
  }
}

test parse_celsius {
  `{"celsius": 55}`                  => 55
  `{"celsius": 55.1, "battery": 80}` => 55.1
  `{"celsius": 54.99999}`            => 54.999
  `{"celsius": -3.0625}`             => -3.063
  `{"celsius": -1e300}`              => none
  `{"celsius": 1e300}`               => none
  `{"celsius": 1e999}`               => none
  `{"celsius": "NaN"}`               => none
  `{"celsius": null}`                => none
  `{"celsius": 20, "celsius": 60}`   => none
  `{"fahrenheit": 131}`              => none
  `{"celsius": 60`                   => none
}

fn poll_for_a_minute() -> Answer {
  tasks.limit_waits(1m, () => poll("http://probe/", Pacing.new(1m, none)))
}

test "a probe is asked again until it gives a reading"
    with Http = FakeHttp {
      replies: [
        :timed_out,
        web.reply(500, `{"celsius": 99}`),
        web.reply(200, "warming up"),
        web.reply(200, `{"celsius": 61.5}`),
      ],
    } {
  expect poll_for_a_minute() is :reading(reading) and reading.celsius == 61.5
  expect Http.sent.size == 4
}

test "a cold reading isn't retried"
    with Http = FakeHttp {
      replies: [web.reply(200, `{"celsius": 12}`), web.reply(200, `{"celsius": 70}`)],
    } {
  expect poll_for_a_minute() is :reading(reading) and reading.celsius == 12
  expect Http.sent.size == 1
}

test "the tries are paced, and end with the slot" with Http = FakeHttp {} {
  expect poll_for_a_minute() == :no_reading("status 404")
  expect Http.sent.size == 20
}

// Ten-thousandths of a degree, which is one more place than a reading keeps.
type Fine = Int where -10_000_000 <= it <= 10_000_000

test "an answer is final if it rounds down to at most 100 C, and is retried otherwise" (drawn: Fine)
    with Http = FakeHttp {} {
  fine = each(drawn, 1_000_000, 1_000_009, 1_000_010, -9_990_000)
  Http.replies = [web.reply(200, "\{\"celsius\": {fine}e-4\}"), web.reply(200, `{"celsius": 12}`)]
  thousandths = fine.floor_div(10)
  expect poll_for_a_minute() is :reading(reading)
    and reading.celsius.units == if thousandths <= 100_000 { thousandths } else { 12_000 }
}

test "an answer that's too hot is given as the reason, even if it's too large to round"
    with Http = FakeHttp {} {
  celsius = each("100.001", "850", "1e+300")
  Http.replies = [web.reply(200, "warming up")]
  for _ in 1..20 {
    Http.replies.push(web.reply(200, "\{\"celsius\": {celsius}\}"))
  }

  expect poll_for_a_minute() == :no_reading("{celsius} C is too hot to believe")
}

// The library's own words give its default limits, which aren't the ones in force.
test "however a try fails, the reason gives no length of time" (
  truncation: web.Truncation,
  not_sent: web.NotSent,
  lost: web.Lost,
  too_large: web.TooLarge,
) with Http = FakeHttp {} {
  failure: web.SendResult = each(
    :truncated(200, truncation),
    :not_sent(not_sent),
    :lost(lost),
    :too_large(200, too_large),
    :timed_out,
  )

  Http.replies = [failure]
  :no_reading(why) = ask("http://probe/", 300ms) else panic("there was no answer")
  expect not "0123456789".chars.any(digit => why.contains("{digit} s"))
}
