// These tests speak the protocol's lines. Times are in milliseconds, and each line that comes back
// begins with who gets it.
import ./round { usual_rules }

fn shown(deliveries: [Delivery]) -> List<Text> {
  deliveries.map(delivery => match delivery {
    :to(name, notice) => "{name}: {notice.line().trim()}"
    :to_everyone(notice) => "all: {notice.line().trim()}"
  })
}

// The relay started an hour ago, so those who are absent aren't waited for.
fn lesson_with(present: [Name]) -> Lesson {
  started = Moment.epoch() - 1h
  var lesson = Lesson("kim", ["kim", "cat", "bob", "ann"], usual_rules, started)
  for name in present { _ = lesson.apply(:joined(name), Moment.epoch()) }
  lesson
}

fn Lesson.tick(edit self, ms: Int) -> List<Text> { shown(@apply(:time_passed, Moment.from_ms(ms))) }

// Returns what a line leads to, apart from pings. A refusal becomes a failure, and has to leave
// the lesson as if only time had passed.
fn Lesson.hear(edit self, ms: Int, name: Name, line: Str) -> List<Text> {
  request = protocol.parse_request(line) else panic("not a request")
  var undisturbed = copy self
  deliveries = @apply(:requested(name, request), Moment.from_ms(ms))
  if deliveries.first() is some(:to(receiver, :refused(refusal))) {
    _ = undisturbed.tick(ms)
    expect receiver == name and self == undisturbed
    fail refusal
  }

  shown(deliveries).filter(each => not each.contains("PING"))
}

fn Lesson.connect(edit self, ms: Int, name: Name) -> List<Text> {
  shown(@apply(:joined(name), Moment.from_ms(ms)))
}

// Makes a call that no pong settles, and returns what's sent when its waiting limit runs out.
fn Lesson.call_and_wait(edit self, ms: Int, name: Name) -> List<Text> {
  expect @hear(ms, "kim", "CALL {name}") == []
  @tick(ms + 3000).filter(each => not each.contains("PING"))
}

// Question 1 was asked at 0. Ann's link takes 10 ms each way, and her clock is right. Bob's takes
// 400 ms, and his clock is 90 seconds ahead.
fn lesson_with_question() -> Lesson {
  var lesson = lesson_with(["ann", "bob"])
  _ = lesson.hear(0, "kim", "ASK What is 7 x 8?")
  for line in ["PONG 0 10", "SEEN 1 10"] { _ = lesson.hear(20, "ann", line) }
  for line in ["PONG 0 90400", "SEEN 1 90400"] { _ = lesson.hear(800, "bob", line) }
  lesson
}

// Ann took 900 ms, and her hand is waiting for Bob's.
fn lesson_with_anns_hand() -> Lesson {
  var lesson = lesson_with_question()
  _ = lesson.hear(920, "ann", "HAND 1 910")
  lesson
}

// Bob stayed quiet, so Ann got the floor at the waiting limit, which was 3920.
fn lesson_won_by_ann() -> Lesson {
  var lesson = lesson_with_anns_hand()
  _ = lesson.tick(3920)
  lesson
}

// Bob took 600 ms, and got the floor at 1400. Ann's hand is next.
fn lesson_won_by_bob() -> Lesson {
  var lesson = lesson_with_anns_hand()
  _ = lesson.hear(1400, "bob", "HAND 1 91000")
  lesson
}

test "each home is pinged every second while it's connected" {
  var lesson = lesson_with(["ann", "bob"])
  expect lesson.next_due() == Moment.from_ms(1000)
  expect lesson.tick(999) == []
  expect lesson.tick(1000) == ["ann: PING 1000", "bob: PING 1000"]
  expect shown(lesson.apply(:left("ann"), Moment.from_ms(1500))) == ["kim: LEFT ann"]
  expect lesson.tick(2000) == ["bob: PING 2000"]
}

test "the roll shows each home's delay and clock error, to the teacher alone" {
  var lesson = lesson_with(["ann", "bob"])
  expect lesson.hear(600, "ann", "PONG 0 5300") == []
  expect lesson.hear(600, "bob", "PONG 900 300") fails :no_such_ping
  expect lesson.hear(700, "ann", "ROLL") fails :not_allowed
  expect lesson.hear(700, "kim", "PONG 0 300") fails :not_allowed
  expect lesson.hear(700, "kim", "ROLL") == [
    "kim: PUPIL ann here 0 300 5000",
    "kim: PUPIL bob here 0 - -",
    "kim: PUPIL cat away 0 - -",
    "kim: END",
  ]
}

test "the quicker hand wins over the slower link, and the other is next" {
  var lesson = lesson_with_question()
  expect lesson.hear(920, "ann", "HAND 1 910") == ["ann: RAISED 1 ann 900", "kim: RAISED 1 ann 900"]
  expect lesson.hear(1400, "bob", "HAND 1 91000")[2..]
    == ["kim: RANKED 1 bob ann", "all: FLOOR 1 bob"]
  expect lesson.hear(5000, "kim", "NEXT")
    == ["all: FREE 1", "kim: RANKED 1 ann", "all: FLOOR 1 ann"]
  expect lesson.hear(6000, "kim", "NEXT") == ["all: FREE 1"]
  expect lesson.hear(6000, "kim", "NEXT") fails :floor_is_free
  expect lesson.hear(7000, "kim", "CLOSE") == ["all: CLOSED 1"]
  expect lesson.hear(7000, "kim", each("CLOSE", "NEXT")) fails :not_open
}

test "a pong shows that a hand is still down" {
  var lesson = lesson_with_anns_hand()
  _ = lesson.tick(1000)
  expect lesson.hear(1800, "bob", "PONG 1000 91400") == ["kim: RANKED 1 ann", "all: FLOOR 1 ann"]
}

test "a home that goes quiet is waited for until the limit" {
  var lesson = lesson_with_anns_hand()
  expect lesson.tick(3919) == ["ann: PING 3919", "bob: PING 3919"]
  expect lesson.next_due() == Moment.from_ms(3920)
  expect lesson.tick(3920) == ["kim: RANKED 1 ann", "all: FLOOR 1 ann"]
}

test "lines about the last question don't count for this one" {
  var lesson = lesson_with_anns_hand()
  expect lesson.hear(1000, "kim", "ASK And 8 x 8?") == ["all: QUESTION 2 And 8 x 8?"]
  expect lesson.hear(1400, "bob", "HAND 1 91000") fails :not_open
  expect lesson.hear(1400, "bob", "SEEN 1 91000") == []
  expect lesson.hear(1400, "bob", "HAND 2 91000") fails :not_seen
  expect lesson.tick(9000) == ["ann: PING 9000", "bob: PING 9000"]
}

test "only the first SEEN and the first HAND count" {
  var lesson = lesson_with_question()
  _ = lesson.hear(900, "ann", "SEEN 1 890")
  expect lesson.hear(920, "ann", "HAND 1 910")[0] == "ann: RAISED 1 ann 900"
  expect lesson.hear(930, "ann", "HAND 1 11") fails :already_raised
}

test "a pupil can't run the lesson, and the teacher can't compete" {
  var lesson = lesson_with_question()
  for line in ["ASK Why?", "CALL ann", "CALL bob", "NEXT", "CLOSE"] {
    expect lesson.hear(900, "ann", line) fails :not_allowed
  }

  for line in ["SEEN 1 0", "HAND 1 0"] { expect lesson.hear(900, "kim", line) fails :not_allowed }
}

test "nobody is heard before the ranking, and then only the winner and the teacher" {
  var lesson = lesson_with_anns_hand()
  expect lesson.hear(930, "ann", "SAY 1 56") fails :not_your_turn
  expect lesson.hear(930, "kim", "TELL It's 56.") fails :not_ranked

  _ = lesson.hear(1400, "bob", "HAND 1 91000")
  expect lesson.hear(1500, "ann", "SAY 1 56") fails :not_your_turn
  expect lesson.hear(3000, "bob", "SAY 2 54?") fails :not_open
  expect lesson.hear(3000, "bob", "SAY 1 Is it 54?") == ["all: ANSWER 1 bob Is it 54?"]
  expect lesson.hear(3000, "bob", "TELL Correct!") fails :not_allowed
  expect lesson.hear(4000, "kim", "TELL Not quite.") == ["all: TEACHER Not quite."]

  _ = lesson.hear(5000, "kim", "NEXT")
  expect lesson.hear(5100, "bob", "SAY 1 No, 56!") fails :not_your_turn
  _ = lesson.hear(6000, "kim", "CLOSE")
  expect lesson.hear(6100, "ann", "SAY 1 56") fails :not_open
  expect lesson.hear(7000, "kim", "TELL It's 56.") == ["all: TEACHER It's 56."]
}

test "a turn counts against a close call only if the child spoke in it" {
  has_spoken = each(true, false)
  var lesson = lesson_won_by_ann()
  if has_spoken { _ = lesson.hear(4000, "ann", "SAY 1 56") }

  // Ann takes 900 ms, and Bob 950.
  _ = lesson.hear(5000, "kim", "ASK And 8 x 8?")
  _ = lesson.hear(5020, "ann", "SEEN 2 5010")
  _ = lesson.hear(5800, "bob", "SEEN 2 95400")
  _ = lesson.hear(5920, "ann", "HAND 2 5910")
  winner = if has_spoken { "bob" } else { "ann" }
  expect lesson.hear(6750, "bob", "HAND 2 96350").last() == "all: FLOOR 2 {winner}"
}

test "the teacher's ranking settles close calls for later turns too" {
  var lesson = lesson_won_by_ann()
  _ = lesson.hear(4000, "ann", "SAY 1 56")

  // Cat takes 200 ms, Ann 900 and Bob 950.
  _ = lesson.connect(4000, "cat")
  _ = lesson.hear(5000, "kim", "ASK And 8 x 8?")
  _ = lesson.hear(5020, "ann", "SEEN 2 5010")
  for line in ["SEEN 2 0", "HAND 2 200"] { _ = lesson.hear(5220, "cat", line) }
  _ = lesson.hear(5800, "bob", "SEEN 2 95400")
  _ = lesson.hear(5920, "ann", "HAND 2 5910")
  expect lesson.hear(6750, "bob", "HAND 2 96350")[2] == "kim: RANKED 2 cat bob ann"
}

test "a turn has a hundred lines, and counts once" {
  var lesson = lesson_won_by_ann()
  for _ in 0..100 { _ = lesson.hear(4000, "ann", "SAY 1 56") }
  expect lesson.hear(4000, "ann", "SAY 1 56") fails :said_enough
  expect lesson.hear(4000, "kim", "ROLL")[0] == "kim: PUPIL ann here 1 10 0"
}

test "one extra ping is aimed at each home that could still win" {
  var lesson = lesson_with_question()
  _ = lesson.hear(820, "ann", "HAND 1 810")
  expect lesson.next_due() == Moment.from_ms(870)
  expect lesson.tick(870) == ["bob: PING 870"]
  expect lesson.next_due() == Moment.from_ms(870 + 250)
  expect lesson.hear(1670, "bob", "PONG 870 91270").last() == "all: FLOOR 1 ann"
}

test "the aim allows for a question that was held up" {
  var lesson = lesson_with_question()
  _ = lesson.hear(1000, "kim", "ASK And 8 x 8?")
  _ = lesson.hear(1020, "ann", "SEEN 2 1010")
  _ = lesson.tick(2000)
  _ = lesson.hear(2300, "bob", "SEEN 2 91900")  // It took 500 ms longer than his link usually does.
  _ = lesson.hear(2320, "ann", "HAND 2 2310")
  for ms in [2550, 2800] { expect lesson.tick(ms) == ["bob: PING {ms}"] }
  expect lesson.next_due() == Moment.from_ms(1000 + 500 + 1300 + 70)
}

test "a ping that gets home too soon is sent again" {
  var lesson = lesson_with_question()
  _ = lesson.hear(820, "ann", "HAND 1 810")
  _ = lesson.tick(870)
  expect lesson.hear(1070, "bob", "PONG 870 91050") == []
  expect lesson.next_due() == Moment.from_ms(1090)
  expect lesson.tick(1090) == ["bob: PING 1090"]
}

test "a hand that was lost with its link still wins if it's sent again in time" {
  var lesson = lesson_with_question()
  _ = lesson.apply(:left("bob"), Moment.from_ms(900))
  _ = lesson.hear(920, "ann", "HAND 1 910")
  expect lesson.tick(2500) == ["ann: PING 2500"]
  expect lesson.connect(3000, "bob") == [
    "bob: WELCOME bob pupil",
    "bob: PING 3000",
    "bob: QUESTION 1 What is 7 x 8?",
    "kim: JOINED bob",
  ]

  expect lesson.hear(3000, "bob", "SEEN 1 90400") == []
  expect lesson.hear(3000, "bob", "HAND 1 91000").last() == "all: FLOOR 1 bob"
}

test "someone who comes back is told where the question stands, and keeps their turn" {
  var lesson = lesson_won_by_bob()
  for name in ["kim", "ann", "bob"] { _ = lesson.apply(:left(name), Moment.from_ms(1500)) }

  expect lesson.connect(1600, "kim")[2..] == ["kim: RAISED 1 ann 900", "kim: FLOOR 1 bob"]
  expect lesson.connect(1600, "ann")[3..5] == ["ann: RAISED 1 ann 900", "ann: FLOOR 1 bob"]
  expect lesson.connect(1600, "bob")[3] == "bob: FLOOR 1 bob"
  expect lesson.hear(2400, "bob", "SAY 1 56") == ["all: ANSWER 1 bob 56"]
}

test "a pupil who comes back keeps their count of turns" {
  var lesson = lesson_won_by_ann()
  _ = lesson.hear(4000, "ann", "SAY 1 56")

  // A connection that's replaced never leaves.
  if each(true, false) { _ = lesson.apply(:left("ann"), Moment.from_ms(4100)) }
  _ = lesson.connect(4200, "ann")
  expect lesson.hear(4300, "kim", "ROLL")[0] == "kim: PUPIL ann here 1 10 0"
}

test "a pupil whose link drops after the ranking is still waited for in the next turn" {
  var lesson = lesson_with(["ann", "bob", "cat"])
  _ = lesson.hear(0, "kim", "ASK What is 7 x 8?")
  for name in ["ann", "bob", "cat"] { _ = lesson.hear(0, name, "SEEN 1 0") }
  _ = lesson.hear(200, "ann", "HAND 1 200")
  _ = lesson.tick(270)
  for name in ["bob", "cat"] { _ = lesson.hear(300, name, "PONG 270 285") }
  expect lesson.hear(300, "ann", "SAY 1 54?") == ["all: ANSWER 1 ann 54?"]

  _ = lesson.apply(:left("bob"), Moment.from_ms(400))
  _ = lesson.hear(900, "cat", "HAND 1 900")
  expect lesson.hear(1000, "kim", "NEXT") == ["all: FREE 1"]
  _ = lesson.connect(2000, "bob")
  expect lesson.hear(2000, "bob", "HAND 1 500").last() == "all: FLOOR 1 bob"
}

test "new questions stop waiting for a pupil a minute after they left, even one who spoke" {
  var lesson = lesson_won_by_bob()
  if each(true, false) { _ = lesson.hear(2200, "bob", "SAY 1 56") }
  _ = lesson.apply(:left("bob"), Moment.from_ms(3000))

  (asked, last_line) = each((63_000, "kim: RAISED 2 ann 900"), (63_001, "all: FLOOR 2 ann"))
  _ = lesson.hear(asked, "kim", "ASK And 8 x 8?")
  _ = lesson.hear(63_020, "ann", "SEEN 2 63010")
  expect lesson.hear(63_920, "ann", "HAND 2 63910").last() == last_line
}

test "a clock that jumps ahead is noticed even if no ping has been answered" {
  var lesson = lesson_with(["ann"])
  _ = lesson.hear(0, "kim", "ASK What is 7 x 8?")
  _ = lesson.hear(20, "ann", "SEEN 1 10")
  expect lesson.hear(320, "ann", "HAND 1 {310 + each(100, 3_600_000)}")[0]
    == "ann: RAISED 1 ann 300"
}

test "a device that restarted before the question still wins through a stall" {
  var lesson = lesson_with_question()
  _ = lesson.connect(5000, "bob")  // His clock has begun again from 0.
  _ = lesson.hear(5800, "bob", "PONG 5000 800")

  _ = lesson.hear(7000, "kim", "ASK And 8 x 8?")
  _ = lesson.hear(7020, "ann", "SEEN 2 7010")
  _ = lesson.hear(7720, "ann", "HAND 2 7710")
  _ = lesson.hear(7800, "bob", "SEEN 2 2800")
  expect lesson.hear(9000, "bob", "HAND 2 3100")[1..]
    == ["kim: RAISED 2 bob 300", "kim: RANKED 2 bob ann", "all: FLOOR 2 bob"]
}

test "a device whose clock paused while it slept is timed by that clock" {
  var lesson = lesson_with_question()
  _ = lesson.apply(:left("bob"), Moment.from_ms(1000))
  _ = lesson.hear(600_000, "kim", "ASK And 8 x 8?")
  _ = lesson.connect(600_000, "bob")
  for line in ["SEEN 2 92000", "PONG 600000 92000"] { _ = lesson.hear(600_800, "bob", line) }
  expect lesson.hear(602_000, "bob", "HAND 2 92300")[0] == "bob: RAISED 2 bob 300"
}

test "a SEEN that comes before the pong still shows that the clock paused while it was away" {
  lost = each(5000, 65_000)
  (seen_arrives, hand_arrives) = each((71_020, 72_220), (71_620, 71_620))
  var lesson = lesson_with_question()
  _ = lesson.apply(:left("ann"), Moment.from_ms(1000))
  _ = lesson.hear(2000, "kim", "ASK And 8 x 8?")
  _ = lesson.connect(71_000, "ann")
  clock = 71_010 - lost
  for line in ["SEEN 2 {clock}", "PONG 71000 {clock}"] {
    _ = lesson.hear(seen_arrives, "ann", line)
  }

  expect lesson.hear(hand_arrives, "ann", "HAND 2 {clock + 400}")[0] == "ann: RAISED 2 ann 400"
}

test "a SEEN that's repeated from an earlier connection doesn't look like a paused clock" {
  var lesson = lesson_with_question()
  _ = lesson.apply(:left("ann"), Moment.from_ms(1000))
  _ = lesson.hear(2000, "kim", "ASK And 8 x 8?")
  _ = lesson.connect(3000, "ann")
  if each(true, false) { _ = lesson.apply(:left("ann"), Moment.from_ms(3015)) }
  _ = lesson.connect(9000, "ann")
  _ = lesson.hear(9000, "ann", "SEEN 2 3010")
  expect lesson.hear(9000, "ann", "HAND 2 3410")[0] == "ann: RAISED 2 ann 400"
}

test "a latecomer competes if the hands haven't been ranked" {
  var lesson = lesson_with_anns_hand()
  _ = lesson.connect(1300, "cat")
  _ = lesson.hear(1400, "bob", "HAND 1 91000")
  _ = lesson.hear(1500, "cat", "SEEN 1 0")
  expect lesson.hear(1900, "cat", "HAND 1 400").last() == "all: FLOOR 1 cat"
}

test "a latecomer only listens if the hands have been ranked" {
  var lesson = lesson_won_by_bob()
  _ = lesson.connect(1400, "cat")
  _ = lesson.hear(1500, "cat", "SEEN 1 0")
  expect lesson.hear(1900, "cat", "HAND 1 400") fails :joined_late
}

test "a pupil whose link dropped just before the question wins with the quicker hand" {
  var lesson = lesson_with(["ann", "bob"])
  _ = lesson.apply(:left("bob"), Moment.epoch())
  _ = lesson.hear(0, "kim", "ASK What is 7 x 8?")
  _ = lesson.hear(20, "ann", "SEEN 1 10")
  _ = lesson.hear(720, "ann", "HAND 1 710")

  _ = lesson.connect(1000, "bob")
  _ = lesson.hear(1020, "bob", "SEEN 1 0")
  expect lesson.hear(1320, "bob", "HAND 1 300").last() == "all: FLOOR 1 bob"
}

test "a pupil who is back from a long absence only after the ranking can't compete" {
  var lesson = lesson_with(["ann", "bob"])
  _ = lesson.apply(:left("bob"), Moment.epoch())
  _ = lesson.hear(61_000, "kim", "ASK What is 7 x 8?")
  _ = lesson.hear(61_020, "ann", "SEEN 1 10")
  expect lesson.hear(61_720, "ann", "HAND 1 710").last() == "all: FLOOR 1 ann"

  _ = lesson.connect(62_000, "bob")
  _ = lesson.hear(62_020, "bob", "SEEN 1 0")
  expect lesson.hear(62_320, "bob", "HAND 1 300") fails :joined_late
}

// A panic in the relay's timer would end the server, and a time that stayed due would make it spin.
test "no stamps, however wild, leave anything due at once" (steps: List<(u8, u8, Moment, Moment)>) {
  var lesson = lesson_with_question(), now = Moment.from_ms(800)
  for (choice, pause, sent, home) in steps {
    now += Int(pause) * 10ms
    pupil: Name = if pause % 2 == 0 { "ann" } else { "bob" }
    events: List<Event> = [
      :requested(pupil, :hand(lesson.last_number, home)),
      :requested(pupil, :pong(sent, home)),
      :requested(pupil, :seen(lesson.last_number, home)),
      :requested("kim", :ask("Why?")),
      :requested("kim", :call(pupil)),
      :requested("kim", :next),
      :requested("kim", :roll),
      :joined(pupil),
    ]

    _ = shown(lesson.apply(events[choice % events.size], now))
    expect lesson.next_due() is some(due) and due > now
  }
}

test "a child who is already pressing the button doesn't beat one who reacts" {
  var lesson = lesson_with_question()
  _ = lesson.hear(800, "ann", "HAND 1 13")
  expect lesson.hear(1200, "bob", "HAND 1 90800").last() == "all: FLOOR 1 bob"
}

test "false starts are told after the waiting hands, and before the floor" {
  var lesson = lesson_with_question()
  _ = lesson.connect(800, "cat")
  for line in ["SEEN 1 0", "HAND 1 20"] { _ = lesson.hear(820, "cat", line) }
  _ = lesson.hear(920, "ann", "HAND 1 910")
  _ = lesson.hear(1400, "bob", "HAND 1 91000")

  expect lesson.connect(1600, "kim")[2..]
    == ["kim: RAISED 1 ann 900", "kim: EARLY 1 cat 20", "kim: FLOOR 1 bob"]
  expect lesson.connect(1600, "cat")[3..5] == ["cat: EARLY 1 cat 20", "cat: FLOOR 1 bob"]
  expect lesson.connect(1600, "ann")[3..5] == ["ann: RAISED 1 ann 900", "ann: FLOOR 1 bob"]
}

test "a clock that stops as the question appears doesn't beat an honest hand" {
  var lesson = lesson_with(["ann", "bob"])
  _ = lesson.hear(0, "kim", "ASK What is 7 x 8?")
  _ = lesson.hear(20, "bob", "SEEN 1 10")
  _ = lesson.hear(325, "bob", "HAND 1 315")

  // Ann's round trip is 1.4 s, and she takes 900 ms.
  for line in ["PONG 0 700", "SEEN 1 700"] { _ = lesson.hear(1400, "ann", line) }
  expect lesson.hear(2300, "ann", "HAND 1 700").last() == "all: FLOOR 1 bob"
}

test "a refused call gets the first reason that applies" {
  var lesson = lesson_with(["ann", "bob"])
  expect lesson.hear(0, "ann", "CALL dan") fails :not_allowed
  expect lesson.hear(0, "kim", "CALL dan") fails :not_open

  lesson = lesson_with_anns_hand()
  expect lesson.hear(920, "kim", "CALL dan") fails :hands_are_up
  _ = lesson.hear(1400, "bob", "HAND 1 91000")
  expect lesson.hear(1400, "kim", "CALL dan") fails :floor_is_taken
  for _ in 0..2 { _ = lesson.hear(1500, "kim", "NEXT") }
  expect lesson.hear(1500, "kim", "CALL dan") fails :cannot_call
}

test "a false start neither holds up a call, nor gets the floor by one" {
  var lesson = lesson_with_question()
  expect lesson.hear(800, "ann", "HAND 1 13")[0] == "ann: EARLY 1 ann 3"
  expect lesson.hear(900, "kim", "CALL ann") fails :cannot_call
  expect lesson.hear(900, "kim", "CALL bob") == []
  expect lesson.tick(920) == ["bob: PING 920"]
  expect lesson.hear(1720, "bob", "PONG 920 91320") == ["kim: RANKED 1 bob", "all: FLOOR 1 bob"]
}

test "a call waits until each hand is known to have been down for longer, with no margin" {
  var lesson = lesson_with_question()
  _ = lesson.hear(900, "kim", "CALL ann")
  expect lesson.tick(920) == ["ann: PING 920", "bob: PING 920"]
  expect lesson.hear(940, "ann", "PONG 920 930") == []
  expect lesson.hear(1700, "bob", "PONG 800 91300") == []
  expect lesson.hear(1720, "bob", "PONG 920 91301") == ["kim: RANKED 1 ann", "all: FLOOR 1 ann"]
}

test "a call waits for a quiet home until the limit, counted from the call" {
  var lesson = lesson_with_question()
  _ = lesson.hear(900, "kim", "CALL ann")
  expect lesson.tick(3899) == ["ann: PING 3899", "bob: PING 3899"]
  expect lesson.next_due() == Moment.from_ms(3900)
  expect lesson.tick(3900) == ["kim: RANKED 1 ann", "all: FLOOR 1 ann"]
}

test "a latecomer can be called on only if they joined before a call was granted" {
  var lesson = lesson_with_question()
  is_in_time = each(true, false)
  _ = lesson.hear(900, "kim", "CALL bob")
  if is_in_time { _ = lesson.connect(3899, "cat") }
  _ = lesson.tick(3900)
  _ = lesson.connect(3900, "cat")
  _ = lesson.hear(3900, "cat", "SEEN 1 0")
  _ = lesson.hear(4500, "kim", "NEXT")
  if is_in_time {
    expect lesson.call_and_wait(4500, "cat").last() == "all: FLOOR 1 cat"
  } else {
    expect lesson.hear(4500, "kim", "CALL cat") fails :cannot_call
    expect lesson.hear(4500, "cat", "HAND 1 600") fails :joined_late
  }
}

test "a call uses up a hand that misses the limit, even before its SEEN, for that question alone" {
  var lesson = lesson_with(["ann", "bob"])
  _ = lesson.hear(0, "kim", "ASK What is 7 x 8?")
  _ = lesson.call_and_wait(0, "bob")
  if each(true, false) { _ = lesson.hear(3800, "bob", "SEEN 1 400") }
  expect lesson.hear(4100, "bob", "HAND 1 700") fails :already_raised

  _ = lesson.hear(5000, "kim", "ASK And 8 x 8?")
  _ = lesson.hear(5800, "bob", "SEEN 2 5400")
  expect lesson.hear(6100, "bob", "HAND 2 5700")[0] == "bob: RAISED 2 bob 300"
}

test "a called turn has a hundred lines, and counts once" {
  var lesson = lesson_with_question()
  _ = lesson.call_and_wait(900, "ann")
  for _ in 0..100 { _ = lesson.hear(4000, "ann", "SAY 1 56") }
  expect lesson.hear(4000, "ann", "SAY 1 56") fails :said_enough
  expect lesson.hear(4000, "kim", "ROLL")[0] == "kim: PUPIL ann here 1 10 0"
}
