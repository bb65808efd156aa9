// These tests speak the protocol's lines. Times are in milliseconds, and each line that comes back
// begins with who gets it.

fn shown(deliveries: [Delivery]) -> List<Text> {
  deliveries.map(delivery => match delivery {
    :to(name, notice) => "{name}: {notice.line().trim()}"
    :to_everyone(notice) => "all: {notice.line().trim()}"
  })
}

fn lesson_with(present: [Name]) -> Lesson {
  var lesson = Lesson("kim", ["kim", "cat", "bob", "ann"])
  for name in present { _ = lesson.join(name, Moment.epoch()) }
  lesson
}

fn Lesson.tick(edit self, ms: Int) -> List<Text> { shown(@advance(Moment.from_ms(ms))) }

// Returns what a line leads to, apart from pings.
fn Lesson.hear(edit self, ms: Int, name: Name, line: Str) -> List<Text> {
  request = protocol.parse_request(line) else panic("not a request")
  lines = shown(@handle(name, request, Moment.from_ms(ms))) + @tick(ms)
  lines.filter(each => not each.contains("PING"))
}

test "each home is pinged every second while it's connected" {
  var lesson = lesson_with(["ann", "bob"])
  expect lesson.next_due() == Moment.from_ms(1000)
  expect lesson.tick(999) == []
  expect lesson.tick(1000) == ["ann: PING 1000", "bob: PING 1000"]
  expect shown(lesson.leave("ann")) == ["kim: LEFT ann"]
  expect lesson.tick(2000) == ["bob: PING 2000"]
}

test "the roll shows each home's delay and clock error, to the teacher alone" {
  var lesson = lesson_with(["ann", "bob"])
  expect lesson.hear(600, "ann", "PONG 0 5300") == []
  expect lesson.hear(600, "bob", "PONG 900 300") fails :no_such_ping
  expect lesson.hear(700, "ann", "ROLL") fails :not_allowed
  expect lesson.hear(700, "kim", "PONG 0 300") fails :not_allowed
  expect lesson.hear(700, "kim", "ROLL") == [
    "kim: PUPIL ann here 0 300 5000",
    "kim: PUPIL bob here 0 - -",
    "kim: PUPIL cat away 0 - -",
    "kim: END",
  ]
}
