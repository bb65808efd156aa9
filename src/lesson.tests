// These tests speak the protocol's lines. Times are in milliseconds, and each line that comes back
// begins with who gets it.

fn shown(deliveries: [Delivery]) -> List<Text> {
  deliveries.map(delivery => match delivery {
    :to(name, notice) => "{name}: {notice.line().trim()}"
    :to_everyone(notice) => "all: {notice.line().trim()}"
  })
}

fn lesson_with(present: [Name]) -> Lesson {
  var lesson =
    Lesson("kim", ["kim", "cat", "bob", "ann"], Rules { margin: 50ms, waiting_limit: 3s })
  for name in present { _ = lesson.join(name, Moment.epoch()) }
  lesson
}

fn Lesson.tick(edit self, ms: Int) -> List<Text> { shown(@advance(Moment.from_ms(ms))) }

// Returns what a line leads to, apart from pings.
fn Lesson.hear(edit self, ms: Int, name: Name, line: Str) -> List<Text> {
  request = protocol.parse_request(line) else panic("not a request")
  lines = shown(@handle(name, request, Moment.from_ms(ms))) + @tick(ms)
  lines.filter(each => not each.contains("PING"))
}

test "each home is pinged every second while it's connected" {
  var lesson = lesson_with(["ann", "bob"])
  expect lesson.next_due() == Moment.from_ms(1000)
  expect lesson.tick(999) == []
  expect lesson.tick(1000) == ["ann: PING 1000", "bob: PING 1000"]
  expect shown(lesson.leave("ann")) == ["kim: LEFT ann"]
  expect lesson.tick(2000) == ["bob: PING 2000"]
}

test "the roll shows each home's delay and clock error, to the teacher alone" {
  var lesson = lesson_with(["ann", "bob"])
  expect lesson.hear(600, "ann", "PONG 0 5300") == []
  expect lesson.hear(600, "bob", "PONG 900 300") fails :no_such_ping
  expect lesson.hear(700, "ann", "ROLL") fails :not_allowed
  expect lesson.hear(700, "kim", "PONG 0 300") fails :not_allowed
  expect lesson.hear(700, "kim", "ROLL") == [
    "kim: PUPIL ann here 0 300 5000",
    "kim: PUPIL bob here 0 - -",
    "kim: PUPIL cat away 0 - -",
    "kim: END",
  ]
}

// Question 1 was asked at 0. Ann's link takes 10 ms each way, and her clock is right. Bob's takes
// 400 ms, and his clock is 90 seconds ahead.
fn lesson_with_question() -> Lesson {
  var lesson = lesson_with(["ann", "bob"])
  _ = lesson.hear(0, "kim", "ASK What is 7 x 8?")
  for line in ["PONG 0 10", "SEEN 1 10"] { _ = lesson.hear(20, "ann", line) }
  for line in ["PONG 0 90400", "SEEN 1 90400"] { _ = lesson.hear(800, "bob", line) }
  lesson
}

test "the quicker hand wins over the slower link, and the other is next" {
  var lesson = lesson_with_question()
  expect lesson.hear(920, "ann", "HAND 1 910") == ["ann: RAISED 1 ann 900", "kim: RAISED 1 ann 900"]
  expect lesson.hear(1400, "bob", "HAND 1 91000")[2..]
    == ["kim: RANKED 1 bob ann", "all: FLOOR 1 bob"]
  expect lesson.hear(5000, "kim", "NEXT")
    == ["all: FREE 1", "kim: RANKED 1 ann", "all: FLOOR 1 ann"]
  expect lesson.hear(6000, "kim", "NEXT") == ["all: FREE 1"]
  expect lesson.hear(6000, "kim", "NEXT") fails :floor_is_free
  expect lesson.hear(7000, "kim", "CLOSE") == ["all: CLOSED 1"]
  expect lesson.hear(7000, "kim", each("CLOSE", "NEXT")) fails :not_open
}

test "a pong shows that a hand is still down" {
  var lesson = lesson_with_question()
  _ = lesson.hear(920, "ann", "HAND 1 910")
  _ = lesson.tick(1000)
  expect lesson.hear(1800, "bob", "PONG 1000 91400") == ["kim: RANKED 1 ann", "all: FLOOR 1 ann"]
}

test "a home that goes quiet is waited for until the limit" {
  var lesson = lesson_with_question()
  _ = lesson.hear(920, "ann", "HAND 1 910")
  expect lesson.tick(3919) == ["ann: PING 3919", "bob: PING 3919"]
  expect lesson.next_due() == Moment.from_ms(3920)
  expect lesson.tick(3920) == ["kim: RANKED 1 ann", "all: FLOOR 1 ann"]
}

test "lines about the last question don't count for this one" {
  var lesson = lesson_with_question()
  _ = lesson.hear(920, "ann", "HAND 1 910")
  expect lesson.hear(1000, "kim", "ASK And 8 x 8?") == ["all: QUESTION 2 And 8 x 8?"]
  expect lesson.hear(1400, "bob", "HAND 1 91000") fails :not_open
  expect lesson.hear(1400, "bob", "SEEN 1 91000") == []
  expect lesson.hear(1400, "bob", "HAND 2 91000") fails :not_seen
  expect lesson.tick(9000) == ["ann: PING 9000", "bob: PING 9000"]
}

test "only the first SEEN and the first HAND count" {
  var lesson = lesson_with_question()
  _ = lesson.hear(900, "ann", "SEEN 1 890")
  expect lesson.hear(920, "ann", "HAND 1 910")[0] == "ann: RAISED 1 ann 900"
  expect lesson.hear(930, "ann", "HAND 1 11") fails :already_raised
}

test "a pupil can't run the lesson, and the teacher can't compete" {
  var lesson = lesson_with_question()
  for line in ["ASK Why?", "NEXT", "CLOSE"] {
    expect lesson.hear(900, "ann", line) fails :not_allowed
  }

  for line in ["SEEN 1 0", "HAND 1 0"] { expect lesson.hear(900, "kim", line) fails :not_allowed }
}
