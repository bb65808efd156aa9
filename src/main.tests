// A scene runs the real main on a simulated network, disk and clock. This file starts the relay for
// them, and src/scenes has a file of them for each subject.
//
// A scene plays the class in one of two ways, and doesn't mix them:
// - To test what a line is answered with, write each line by hand, with src/scripted.tests. That
//   also suits bad lines, full links and callers who act at once.
// - If it matters how long a link takes, or that pings are answered, use the `Class` of
//   src/devices.tests, whose devices run by themselves.
import tasks
import server/scenarios { checkpoint, kill, move_clock, send_sigterm, start, wait }
import ./devices { Class, token }
import ./scripted {
  all_pupils, ask, exchange, gather, gather_and_ask, leave, ping_times, react, receive, reconnect,
  record_id, rejoin, restart, send, send_seen, sign_in, turns_on_roll, whole_recap,
}

pub fn class_setting(names: [Str]) -> Text {
  "TOKENS={names.map(name => "{name}:{token(name)}").join(",")}"
}

pub fn with_server(flags: [Str] = [], scenario: fn()) {
  tokens = class_setting(["kim", "ann", "bob", "cat"])
  var settings: List<Str> = [tokens, "--listen", "127.0.0.1:8090", "--teacher", "kim"]
  settings.extend(flags)
  scenarios.run(main, settings: settings, () => {
    outwait_absentees()
    scenario()
  })
}

pub fn with_record(scenario: fn()) { with_server(["--record", "lessons/year-3"], scenario) }

// For a minute after a start, each question waits for the pupils who haven't joined.
pub fn outwait_absentees() { wait(61s) }

test "a shutdown says goodbye" with scenarios {
  with_server(() => {
    _ = sign_in("ann")
    since = checkpoint()
    send_sigterm()
    expect since.exit_codes() == [0]
    expect receive("ann") == ["BYE stopping"]
  })
}

test "the relay won't start with a bad class list" with scenarios {
  class = each("ann:{token("ann")}", "kim:{token("kim")},ann lee:{token("ann")}")
  scenarios.run(main, autostart: false, settings: ["TOKENS={class}"], () => {
    since = checkpoint()
    _ = start(["--listen", "127.0.0.1:8090", "--teacher", "kim"])
    expect since.exit_codes() == [2]
  })
}

test "the relay won't start with a bad span of time" with scenarios {
  flag = "{each("--margin", "--shortest-reaction")}={each("-1ms", "soon")}"
  scenarios.run(main, autostart: false, settings: ["TOKENS=kim:{token("kim")}"], () => {
    since = checkpoint()
    _ = start(["--listen", "127.0.0.1:8090", "--teacher", "kim", flag])
    expect since.exit_codes() == [2]
  })
}

test "a hand that's repeated after a restart doesn't count for a new question" with scenarios {
  with_server(() => {
    earlier = gather_and_ask(["bob"])
    hand = "SEEN {earlier} 0\nHAND {earlier} 200\n"
    _ = send("bob", hand)
    kill()
    restart(["kim", "bob"])

    rejoin(["ann"])
    n = ask(listeners: ["ann"])
    _ = send("bob", "HELLO {token("bob")}\n{hand}")
    wait(500ms)
    _ = send("ann", "SEEN {n} 0\nHAND {n} 500\n")
    wait(3s)
    expect receive("kim").last() == "FLOOR {n} ann"
  })
}

type QuestionCount = Int where 0 <= it <= 10

// The number is all that ties a device's lines to a question.
test "no two questions share a number, even across restarts" (runs: [QuestionCount; 3])
    with scenarios {
  with_server(() => {
    first_date = Clock.now()
    var numbers = Set<Int>()
    _ = sign_in("kim")
    for count in runs {
      for _ in 0..count { expect numbers.add(ask("Why?")) }

      move_clock(first_date - Clock.now())  // A machine that loses power may lose the date too.
      kill()
      restart(["kim"])
    }
  })
}

// Answers the pupil's next ping, with a clock that reads `clock`. No other line may be waiting.
fn answer_ping(name: Str, clock: Int) {
  wait(250ms)
  lines = exchange(name, "")
  sent = ping_times(lines)
  expect sent.size == lines.size
  _ = exchange(name, "PONG {sent.last() else panic("no ping")} {clock}\n")
}

fn expect_pupils_get(lines: [Text]) {
  for name in all_pupils { expect receive(name) == lines }
}

// Nobody answers a ping, so the call takes the whole waiting limit.
fn call_on(name: Str, n: Int) {
  expect send("kim", "CALL {name}\n") == []
  wait(3s)
  expect receive("kim") == ["RANKED {n} {name}", "FLOOR {n} {name}"]
  expect_pupils_get(["FLOOR {n} {name}"])
}

fn end_turn(n: Int) {
  expect send("kim", "NEXT\n") == ["FREE {n}"]
  expect_pupils_get(["FREE {n}"])
}

test "when nobody raises a hand, the teacher can call on a pupil for an ordinary turn"
    with scenarios {
  with_server(() => {
    n = gather_and_ask(all_pupils)
    send_seen(all_pupils, n)
    r = record_id()
    wait(2s)
    expect send("kim", "TELL Try 7 x 7 first\n") == ["ERR not_ranked"]
    call_on("bob", n)

    (hint, answer) = ("TEACHER Try 7 x 7 first", "ANSWER {n} bob 56")
    expect send("kim", "TELL Try 7 x 7 first\n") == [hint]
    expect_pupils_get([hint])
    expect send("ann", "SAY {n} 54\n") == ["ERR not_your_turn"]
    expect send("bob", "SAY {n} 56\n") == [answer]
    for name in ["kim", "ann", "cat"] { expect receive(name) == [answer] }

    expect turns_on_roll() == ["ann 0", "bob 1", "cat 0"]
    expect send("ann", "RECAP 0\n") == whole_recap(r, ["QUESTION {n} What is 7 x 8?", hint, answer])
  })
}

test "a called pupil who says nothing has used up their hand, but no turn is counted"
    with scenarios {
  with_server(() => {
    n = gather_and_ask(all_pupils)
    send_seen(all_pupils, n)
    call_on("bob", n)
    end_turn(n)
    expect turns_on_roll() == ["ann 0", "bob 0", "cat 0"]
    expect send("kim", "CALL bob\n") == ["ERR cannot_call"]
    expect react("bob", n, 900) == ["ERR already_raised"]
    call_on("cat", n)
  })
}

test "a hand that goes up in a called turn gets the next one" with scenarios {
  with_server(() => {
    n = gather_and_ask(all_pupils)
    send_seen(all_pupils, n)
    call_on("bob", n)
    expect send("ann", "HAND {n} 3500\n") == ["RAISED {n} ann 3500"]
    expect receive("kim") == ["RAISED {n} ann 3500"]
    wait(750ms)
    answer_ping("cat", clock: 4800)
    expect send("kim", "CALL cat\n") == ["ERR floor_is_taken"]
    expect_pupils_get([])

    expect send("kim", "NEXT\n") == ["FREE {n}", "RANKED {n} ann", "FLOOR {n} ann"]
    expect_pupils_get(["FREE {n}", "FLOOR {n} ann"])
  })
}

test "the teacher can call between turns, and the turn outlasts a dropped link" with scenarios {
  with_server(() => {
    n = gather_and_ask(all_pupils)
    send_seen(all_pupils, n)
    _ = react("ann", n, 300)
    for name in ["bob", "cat"] { answer_ping(name, clock: 500) }
    expect send("ann", "SAY {n} 54\n") == ["FLOOR {n} ann", "ANSWER {n} ann 54"]
    for name in ["kim", "bob", "cat"] { expect receive(name).last() == "ANSWER {n} ann 54" }
    end_turn(n)

    expect send("kim", "CALL ann\n") == ["ERR cannot_call"]
    call_on("cat", n)
    expect reconnect("cat") == ["WELCOME cat pupil", "QUESTION {n} What is 7 x 8?", "FLOOR {n} cat"]
  })
}

test "a call that's refused gives nobody the floor" with scenarios {
  with_server(() => {
    gather(all_pupils)
    expect send("kim", "CALL ann\n") == ["ERR not_open"]
    leave("cat")
    n = ask(listeners: ["ann", "bob"])
    send_seen(["ann", "bob"], n)
    for name in ["cat", "dan", "kim"] { expect send("kim", "CALL {name}\n") == ["ERR cannot_call"] }
    for line in ["CALL", "CALL ann bob"] {
      for name in ["kim", "ann"] { expect send(name, "{line}\n") == ["ERR bad_line"] }
    }

    expect send("ann", "CALL bob\n") == ["ERR not_allowed"]
    wait(4s)
    for name in ["kim", "ann", "bob"] { expect receive(name) == [] }
  })
}

test "a call can't pass over a hand while the class waits for a slow home" with scenarios {
  with_server(() => {
    gather(all_pupils)
    leave("cat")
    n = ask(listeners: ["ann", "bob"])
    send_seen(["ann", "bob"], n)
    _ = react("ann", n, 400)
    raised = Clock.monotonic()
    expect receive("kim") == ["RAISED {n} ann 400"]
    answer_ping("bob", clock: 700)
    expect send("kim", "CALL bob\n") == ["ERR hands_are_up"]

    wait(2800ms - (Clock.monotonic() - raised))
    expect receive("kim") == []
    wait(200ms)
    expect receive("kim") == ["RANKED {n} ann", "FLOOR {n} ann"]
  })
}

test "with --record, a called turn still counts after a kill" with scenarios {
  with_record(() => {
    n = gather_and_ask(all_pupils)
    send_seen(all_pupils, n)
    call_on("bob", n)
    _ = send("bob", "SAY {n} 56\n")
    expect receive("ann") == ["ANSWER {n} bob 56"]
    kill()
    restart(all_pupils + ["kim"])
    expect turns_on_roll() == ["ann 0", "bob 1", "cat 0"]

    outwait_absentees()
    rejoin(["ann", "bob"])
    next = ask(listeners: ["ann", "bob"])
    _ = react("bob", next, 300)
    expect react("ann", next, 330).last() == "FLOOR {next} ann"
  })
}

test "of a call and a hand that arrive together, the hand gets the floor" with scenarios {
  with_server(() => {
    n = gather_and_ask(all_pupils)
    send_seen(all_pupils, n)
    wait(400ms)
    (names, requests) = (["kim", "ann", "bob"], ["CALL cat\n", "HAND {n} 400\n", "CALL bob\n"])
    heard = simulate(only: [], () => tasks.map_index(3, i => send(names[i], requests[i])))
    wait(3s)
    expect heard[0] + receive("kim")
      == ["RAISED {n} ann 400", "ERR hands_are_up", "RANKED {n} ann", "FLOOR {n} ann"]
    expect receive("cat") == ["FLOOR {n} ann"]
  })
}

// Ann is 600 ms away.
fn class_with_far_ann(reaction: Int?) -> Class {
  var class = Class()
  class.device("ann").delay = 600
  class.device("ann").reaction = reaction
  class.gather()
  class
}

test "a call doesn't pass over a quicker hand that's on its way" with scenarios {
  reaction = each(300, 800)
  with_server(() => {
    var class = class_with_far_ann(reaction)
    n = class.ask(1000)
    class.send("kim", "CALL bob")
    class.run_for(4000)
    expect class.heard("kim")
      == ["RAISED {n} ann {reaction}", "ERR hands_are_up", "RANKED {n} ann", "FLOOR {n} ann"]
    class.expect_one_floor("FLOOR {n} ann")
  })
}

test "nor does a call between turns" with scenarios {
  with_server(() => {
    var class = class_with_far_ann(reaction: 5000)
    class.device("cat").reaction = 400
    n = class.ask(4000)
    class.expect_one_floor("FLOOR {n} cat")
    class.send("kim", "NEXT")
    class.run_for(1500)
    expect class.heard("kim").last() == "FREE {n}"

    class.send("kim", "CALL bob")
    class.run_for(4000)
    expect class.heard("kim")
      == ["RAISED {n} ann 5000", "ERR hands_are_up", "RANKED {n} ann", "FLOOR {n} ann"]
    class.expect_one_floor("FLOOR {n} ann")
  })
}

test "a false start that's on its way stops a call on its pupil, and no other" with scenarios {
  called = each("ann", "bob")
  with_server(() => {
    var class = class_with_far_ann(reaction: 20)
    n = class.ask(900)
    class.send("kim", "CALL {called}")
    class.run_for(4000)
    if called == "ann" {
      expect class.heard("kim") == ["EARLY {n} ann 20", "ERR cannot_call"]
      expect class.heard("ann") + class.heard("bob") + class.heard("cat") == ["EARLY {n} ann 20"]
    } else {
      expect class.heard("kim") == ["EARLY {n} ann 20", "RANKED {n} bob", "FLOOR {n} bob"]
      class.expect_one_floor("FLOOR {n} bob")
    }
  })
}

test "the teacher's next request waits behind her call, and a pupil's doesn't" with scenarios {
  (delay, soonest, latest) = each((600, 1100, 1600), (0, 0, 400))
  with_server(() => {
    var class = Class()
    class.device("ann").delay = delay
    class.gather()
    n = class.ask(1000)
    class.send("kim", "CALL bob\nTELL Try 7 x 7 first")
    if delay > 0 {
      class.run_for(500)
      class.send("cat", "RECAP 0")
      class.run_for(20)
      expect class.heard("cat") == ["ERR not_ranked"]
      class.run_for(soonest - 520)
      expect class.heard("kim") == []
    }

    class.run_for(latest - soonest)
    lines: List<Text> = ["FLOOR {n} bob", "TEACHER Try 7 x 7 first"]
    expect class.heard("kim") == ["RANKED {n} bob"] + lines
    for name in ["bob", "cat"] { expect class.heard(name) == lines }
    class.run_for(delay)
    expect class.heard("ann") == lines
  })
}

test "a call waits the limit for a pupil who has just left, unless its own pupil leaves"
    with scenarios {
  with_server(() => {
    var (class, n) = class_waiting_for_cat()
    class.send("kim", "CALL bob")
    if each(true, false) {
      class.run_for(2990)
      expect class.heard("kim") == []
      class.run_for(30)
      expect class.heard("kim") == ["RANKED {n} bob", "FLOOR {n} bob"]
    } else {
      class.run_for(1000)
      class.leave("bob")
      class.run_for(20)
      expect class.heard("kim") == ["LEFT bob", "ERR cannot_call"]
      class.run_for(4000)
      expect class.heard("kim") + class.heard("ann") == []
    }
  })
}

test "no reply passes a call's, even one to a line that isn't a request" with scenarios {
  (line, reply) = each<(Text, Str)>(
    ("next", "ERR bad_line"),
    ("a".repeat(1025), "ERR too_long"),
    ("a".repeat(65_537), "BYE bad_line"),
    ("RECAP 1", "END"),
    ("CALL cat", "ERR floor_is_taken"),
  )

  with_server(() => {
    n = gather_and_ask(all_pupils)
    send_seen(all_pupils, n)
    expect send("kim", "CALL bob\n{line}\n") == []
    wait(3s)
    replies = receive("kim")
    expect replies[..2] == ["RANKED {n} bob", "FLOOR {n} bob"] and replies.last() == reply
  })
}

test "a waiting call outlasts the teacher's connection, and her new one waits too" with scenarios {
  with_server(() => {
    n = gather_and_ask(all_pupils)
    send_seen(all_pupils, n)
    _ = send("kim", "CALL bob\nCLOSE\n")
    expect reconnect("kim") == ["WELCOME kim teacher", "QUESTION {n} What is 7 x 8?"]
    expect send("kim", "TELL Go on\n") == []
    wait(3s)
    expect receive("kim") == ["RANKED {n} bob", "FLOOR {n} bob", "TEACHER Go on"]
  })
}

test "a waiting call doesn't hold up a shutdown" with scenarios {
  with_server(flags: ["--waiting-limit", "10m"], () => {
    n = gather_and_ask(all_pupils)
    send_seen(all_pupils, n)
    _ = send("kim", "CALL bob\n")
    (since, began) = (checkpoint(), Clock.monotonic())
    send_sigterm()
    expect since.exit_codes() == [0] and Clock.monotonic() - began < 4s
    expect receive("kim").last() == "BYE stopping"
  })
}

// Cat leaves just before the question, so each call waits the whole limit. Returns the class and
// the question's number, 1 s after it was asked.
fn class_waiting_for_cat(ann_reaction: Int? = none) -> (Class, Text) {
  var class = Class()
  class.device("ann").reaction = ann_reaction
  class.gather()
  class.leave("cat")
  n = class.ask(1000)
  expect class.heard("kim") == ["LEFT cat"]
  (class, n)
}

test "a call that's sent behind another is timed from when it's taken up" with scenarios {
  with_server(() => {
    var (class, n) = class_waiting_for_cat()
    class.send("kim", "CALL bob\nNEXT\nCALL ann")
    class.expect_kim_gets(3000, ["RANKED {n} bob", "FLOOR {n} bob", "FREE {n}"])
    class.expect_kim_gets(2980, ["RANKED {n} ann", "FLOOR {n} ann"])
  })
}

test "a hand that's slower than a waiting call still stops it, and waits its own limit"
    with scenarios {
  with_server(() => {
    var (class, n) = class_waiting_for_cat(ann_reaction: 3000)
    class.send("kim", "CALL bob\nTELL Go on")
    class.expect_kim_gets(2010, ["RAISED {n} ann 3000", "ERR hands_are_up", "ERR not_ranked"])
    class.expect_kim_gets(2980, ["RANKED {n} ann", "FLOOR {n} ann"])
  })
}

test "a waiting call outlasts its pupil's change of connection" with scenarios {
  with_server(() => {
    var (class, n) = class_waiting_for_cat()
    class.send("kim", "CALL bob")
    class.run_for(1000)
    class.join_again("bob")
    class.run_for(20)
    expect class.heard("bob") == ["BYE replaced"]
    expect class.heard("kim") == ["JOINED bob"]
    class.expect_kim_gets(1980, ["RANKED {n} bob", "FLOOR {n} bob"])
    expect class.heard("bob again") == ["WELCOME bob pupil", "FLOOR {n} bob"]
  })
}

test "with a waiting limit of 0ms, a call is granted at once" with scenarios {
  with_server(flags: ["--waiting-limit", "0ms"], () => {
    var (class, n) = class_waiting_for_cat()
    class.send("kim", "CALL bob")
    class.run_for(20)
    expect class.heard("kim") == ["RANKED {n} bob", "FLOOR {n} bob"]
  })
}

test "a restart forgets a waiting call, and the requests behind it" with scenarios {
  with_record(() => {
    var (class, n) = class_waiting_for_cat()
    class.send("kim", "CALL bob\nTELL Go on")
    class.run_for(1000)
    class.restart(rejoining: ["kim"])
    class.run_for(3520)
    expect class.heard_with_questions("kim") == ["WELCOME kim teacher"]

    class.send("kim", "RECAP 0\nCALL bob\nROLL")
    class.run_for(20)
    replies = class.heard("kim")
    expect replies[0].words().list() is ["RECORD", _, "1"]
    expect replies[1..] == [
      "ENTRY 1 QUESTION {n} What is 7 x 8?",
      "END",
      "ERR not_open",
      "PUPIL ann away 0 - -",
      "PUPIL bob away 0 - -",
      "PUPIL cat away 0 - -",
      "END",
    ]
  })
}

// Bob is 1 s away, and quicker than Ann.
fn class_with_far_bob() -> Class {
  var class = Class()
  class.device("bob").delay = 1000
  class.device("bob").reaction = 300
  class.device("ann").reaction = 900
  class.gather()
  class
}

test "after a restart, a question waits for a far child who is still reconnecting" with scenarios {
  with_server(each<List<Str>>([], ["--record", "lessons/year-3"]), () => {
    var class = class_with_far_bob()
    class.restart(rejoining: ["kim", "ann", "cat"])
    class.run_for(1000)
    expect not class.heard("kim").any(line => line.starts_with("LEFT"))
    n = class.ask(200)
    class.join("bob")
    class.run_for(5000)
    expect class.heard("kim") == [
      "RAISED {n} ann 900",
      "JOINED bob",
      "RAISED {n} bob 300",
      "RANKED {n} bob ann",
      "FLOOR {n} bob",
    ]

    class.expect_one_floor("FLOOR {n} bob")
  })
}

test "70 s after a restart, a question doesn't wait for a child who hasn't joined" with scenarios {
  with_server(() => {
    var class = class_with_far_bob()
    class.restart(rejoining: ["kim", "ann", "cat"])
    class.run_for(70_000)
    n = class.ask(1100)
    expect class.heard("kim").last() == "FLOOR {n} ann"
  })
}
