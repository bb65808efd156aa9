// Who can be called on, and the turn that they get. waiting_calls.tests has the wait before it.
import tasks
import server/scenarios { kill, wait }
import ../main { outwait_absentees, with_record, with_server }
import ../scripted {
  all_pupils, ask, exchange, gather, gather_and_ask, leave, ping_times, react, receive, reconnect,
  record_id, rejoin, restart, send, send_seen, turns_on_roll, whole_recap,
}

with scenarios

// Answers the pupil's next ping, with a clock that reads `clock`. No other line may be waiting.
fn answer_ping(name: Str, clock: Int) {
  wait(250ms)
  lines = exchange(name, "")
  sent = ping_times(lines)
  expect sent.size == lines.size
  _ = exchange(name, "PONG {sent.last() else panic("no ping")} {clock}\n")
}

fn expect_pupils_get(lines: [Text]) {
  for name in all_pupils { expect receive(name) == lines }
}

// Nobody answers a ping, so the call takes the whole waiting limit.
fn call_on(name: Str, n: Int) {
  expect send("kim", "CALL {name}\n") == []
  wait(3s)
  expect receive("kim") == ["RANKED {n} {name}", "FLOOR {n} {name}"]
  expect_pupils_get(["FLOOR {n} {name}"])
}

fn end_turn(n: Int) {
  expect send("kim", "NEXT\n") == ["FREE {n}"]
  expect_pupils_get(["FREE {n}"])
}

test "when nobody raises a hand, the teacher can call on a pupil for an ordinary turn" {
  with_server(() => {
    n = gather_and_ask(all_pupils)
    send_seen(all_pupils, n)
    r = record_id()
    wait(2s)
    expect send("kim", "TELL Try 7 x 7 first\n") == ["ERR not_ranked"]
    call_on("bob", n)

    (hint, answer) = ("TEACHER Try 7 x 7 first", "ANSWER {n} bob 56")
    expect send("kim", "TELL Try 7 x 7 first\n") == [hint]
    expect_pupils_get([hint])
    expect send("ann", "SAY {n} 54\n") == ["ERR not_your_turn"]
    expect send("bob", "SAY {n} 56\n") == [answer]
    for name in ["kim", "ann", "cat"] { expect receive(name) == [answer] }

    expect turns_on_roll() == ["ann 0", "bob 1", "cat 0"]
    expect send("ann", "RECAP 0\n") == whole_recap(r, ["QUESTION {n} What is 7 x 8?", hint, answer])
  })
}

test "a called pupil who says nothing has used up their hand, but no turn is counted" {
  with_server(() => {
    n = gather_and_ask(all_pupils)
    send_seen(all_pupils, n)
    call_on("bob", n)
    end_turn(n)
    expect turns_on_roll() == ["ann 0", "bob 0", "cat 0"]
    expect send("kim", "CALL bob\n") == ["ERR cannot_call"]
    expect react("bob", n, 900) == ["ERR already_raised"]
    call_on("cat", n)
  })
}

test "a hand that goes up in a called turn gets the next one" {
  with_server(() => {
    n = gather_and_ask(all_pupils)
    send_seen(all_pupils, n)
    call_on("bob", n)
    expect send("ann", "HAND {n} 3500\n") == ["RAISED {n} ann 3500"]
    expect receive("kim") == ["RAISED {n} ann 3500"]
    wait(750ms)
    answer_ping("cat", clock: 4800)
    expect send("kim", "CALL cat\n") == ["ERR floor_is_taken"]
    expect_pupils_get([])

    expect send("kim", "NEXT\n") == ["FREE {n}", "RANKED {n} ann", "FLOOR {n} ann"]
    expect_pupils_get(["FREE {n}", "FLOOR {n} ann"])
  })
}

test "the teacher can call between turns, and the turn outlasts a dropped link" {
  with_server(() => {
    n = gather_and_ask(all_pupils)
    send_seen(all_pupils, n)
    _ = react("ann", n, 300)
    for name in ["bob", "cat"] { answer_ping(name, clock: 500) }
    expect send("ann", "SAY {n} 54\n") == ["FLOOR {n} ann", "ANSWER {n} ann 54"]
    for name in ["kim", "bob", "cat"] { expect receive(name).last() == "ANSWER {n} ann 54" }
    end_turn(n)

    expect send("kim", "CALL ann\n") == ["ERR cannot_call"]
    call_on("cat", n)
    expect reconnect("cat") == ["WELCOME cat pupil", "QUESTION {n} What is 7 x 8?", "FLOOR {n} cat"]
  })
}

test "a call that's refused gives nobody the floor" {
  with_server(() => {
    gather(all_pupils)
    expect send("kim", "CALL ann\n") == ["ERR not_open"]
    leave("cat")
    n = ask(listeners: ["ann", "bob"])
    send_seen(["ann", "bob"], n)
    for name in ["cat", "dan", "kim"] { expect send("kim", "CALL {name}\n") == ["ERR cannot_call"] }
    for line in ["CALL", "CALL ann bob"] {
      for name in ["kim", "ann"] { expect send(name, "{line}\n") == ["ERR bad_line"] }
    }

    expect send("ann", "CALL bob\n") == ["ERR not_allowed"]
    wait(4s)
    for name in ["kim", "ann", "bob"] { expect receive(name) == [] }
  })
}

test "a call can't pass over a hand while the class waits for a slow home" {
  with_server(() => {
    gather(all_pupils)
    leave("cat")
    n = ask(listeners: ["ann", "bob"])
    send_seen(["ann", "bob"], n)
    _ = react("ann", n, 400)
    raised = Clock.monotonic()
    expect receive("kim") == ["RAISED {n} ann 400"]
    answer_ping("bob", clock: 700)
    expect send("kim", "CALL bob\n") == ["ERR hands_are_up"]

    wait(2800ms - (Clock.monotonic() - raised))
    expect receive("kim") == []
    wait(200ms)
    expect receive("kim") == ["RANKED {n} ann", "FLOOR {n} ann"]
  })
}

test "of a call and a hand that arrive together, the hand gets the floor" {
  with_server(() => {
    n = gather_and_ask(all_pupils)
    send_seen(all_pupils, n)
    wait(400ms)
    (names, requests) = (["kim", "ann", "bob"], ["CALL cat\n", "HAND {n} 400\n", "CALL bob\n"])
    heard = simulate(only: [], () => tasks.map_index(3, i => send(names[i], requests[i])))
    wait(3s)
    expect heard[0] + receive("kim")
      == ["RAISED {n} ann 400", "ERR hands_are_up", "RANKED {n} ann", "FLOOR {n} ann"]
    expect receive("cat") == ["FLOOR {n} ann"]
  })
}

test "with --record, a called turn still counts after a kill" {
  with_record(() => {
    n = gather_and_ask(all_pupils)
    send_seen(all_pupils, n)
    call_on("bob", n)
    _ = send("bob", "SAY {n} 56\n")
    expect receive("ann") == ["ANSWER {n} bob 56"]
    kill()
    restart(all_pupils + ["kim"])
    expect turns_on_roll() == ["ann 0", "bob 1", "cat 0"]

    outwait_absentees()
    rejoin(["ann", "bob"])
    next = ask(listeners: ["ann", "bob"])
    _ = react("bob", next, 300)
    expect react("ann", next, 330).last() == "FLOOR {next} ann"
  })
}
