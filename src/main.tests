// A scene runs the real main on a simulated network, disk and clock. This file starts the relay for
// them, and src/scenes has a file of them for each subject.
//
// A scene plays the class in one of two ways, and doesn't mix them:
// - To test what a line is answered with, write each line by hand, with src/scripted.tests. That
//   also suits bad lines, full links and callers who act at once.
// - If it matters how long a link takes, or that pings are answered, use the `Class` of
//   src/devices.tests, whose devices run by themselves.
import tasks
import server/scenarios {
  checkpoint, close, kill, move_clock, power_loss, send_sigterm, start, wait,
}
import ./devices { Class, token }
import ./scripted {
  all_pupils, ask, exchange, expect_remarks, gather, gather_and_ask, give_ann_the_floor, leave,
  lecture, make_remarks, ping_times, react, receive, reconnect, record_id, rejoin, restart, send,
  send_seen, sign_in, sign_in_deaf, turns_on_roll, whole_recap,
}

pub fn class_setting(names: [Str]) -> Text {
  "TOKENS={names.map(name => "{name}:{token(name)}").join(",")}"
}

pub fn with_server(flags: [Str] = [], scenario: fn()) {
  tokens = class_setting(["kim", "ann", "bob", "cat"])
  var settings: List<Str> = [tokens, "--listen", "127.0.0.1:8090", "--teacher", "kim"]
  settings.extend(flags)
  scenarios.run(main, settings: settings, () => {
    outwait_absentees()
    scenario()
  })
}

pub fn with_record(scenario: fn()) { with_server(["--record", "lessons/year-3"], scenario) }

// For a minute after a start, each question waits for the pupils who haven't joined.
pub fn outwait_absentees() { wait(61s) }

test "a shutdown says goodbye" with scenarios {
  with_server(() => {
    _ = sign_in("ann")
    since = checkpoint()
    send_sigterm()
    expect since.exit_codes() == [0]
    expect receive("ann") == ["BYE stopping"]
  })
}

test "the relay won't start with a bad class list" with scenarios {
  class = each("ann:{token("ann")}", "kim:{token("kim")},ann lee:{token("ann")}")
  scenarios.run(main, autostart: false, settings: ["TOKENS={class}"], () => {
    since = checkpoint()
    _ = start(["--listen", "127.0.0.1:8090", "--teacher", "kim"])
    expect since.exit_codes() == [2]
  })
}

test "the relay won't start with a bad span of time" with scenarios {
  flag = "{each("--margin", "--shortest-reaction")}={each("-1ms", "soon")}"
  scenarios.run(main, autostart: false, settings: ["TOKENS=kim:{token("kim")}"], () => {
    since = checkpoint()
    _ = start(["--listen", "127.0.0.1:8090", "--teacher", "kim", flag])
    expect since.exit_codes() == [2]
  })
}

test "a hand that's repeated after a restart doesn't count for a new question" with scenarios {
  with_server(() => {
    earlier = gather_and_ask(["bob"])
    hand = "SEEN {earlier} 0\nHAND {earlier} 200\n"
    _ = send("bob", hand)
    kill()
    restart(["kim", "bob"])

    rejoin(["ann"])
    n = ask(listeners: ["ann"])
    _ = send("bob", "HELLO {token("bob")}\n{hand}")
    wait(500ms)
    _ = send("ann", "SEEN {n} 0\nHAND {n} 500\n")
    wait(3s)
    expect receive("kim").last() == "FLOOR {n} ann"
  })
}

type QuestionCount = Int where 0 <= it <= 10

// The number is all that ties a device's lines to a question.
test "no two questions share a number, even across restarts" (runs: [QuestionCount; 3])
    with scenarios {
  with_server(() => {
    first_date = Clock.now()
    var numbers = Set<Int>()
    _ = sign_in("kim")
    for count in runs {
      for _ in 0..count { expect numbers.add(ask("Why?")) }

      move_clock(first_date - Clock.now())  // A machine that loses power may lose the date too.
      kill()
      restart(["kim"])
    }
  })
}

test "a recap has what the class heard, and goes only to whoever asked" with scenarios {
  with_server(() => {
    gather(["ann", "bob"])
    r = record_id()
    expect send("ann", "RECAP 0\n") == ["RECORD {r} 0", "END"]

    _ = send("kim", "TELL Good morning\n")
    n = ask("7 x 8?")
    for (name, ms) in [("ann", 300), ("bob", 700)] { _ = react(name, n, ms) }
    expect send("bob", "SAY {n} 54\n") == ["ERR not_your_turn"]
    _ = send("ann", "SAY {n} 56\n")
    for name in ["bob", "kim"] { _ = receive(name) }

    expect send("bob", "RECAP 0\n") == [
      "RECORD {r} 3",
      "ENTRY 1 TEACHER Good morning",
      "ENTRY 2 QUESTION {n} 7 x 8?",
      "ENTRY 3 ANSWER {n} ann 56",
      "END",
    ]

    for name in ["ann", "kim"] { expect receive(name) == [] }
    for after in ["3", "99", "9".repeat(30)] {
      expect send("bob", "RECAP {after}\n") == ["RECORD {r} 3", "END"]
    }

    for line in ["RECAP", "RECAP -1", "RECAP 1 2"] {
      expect send("bob", "{line}\n") == ["ERR bad_line"]
    }
  })
}

test "a teacher whose link dropped gets the answer that she missed" with scenarios {
  with_server(() => {
    n = gather_and_ask(["ann", "bob"])
    r = record_id()
    _ = react("ann", n, 300)
    wait(3s)
    close("kim")
    _ = send("ann", "SAY {n} 7\t8\n")
    expect sign_in("kim") == ["WELCOME kim teacher", "QUESTION {n} What is 7 x 8?", "FLOOR {n} ann"]
    expect send("kim", "RECAP 1\n") == ["RECORD {r} 2", "ENTRY 2 ANSWER {n} ann 7 8", "END"]
  })
}

test "a recap has 20 entries at most, of the latest 10,000" with scenarios {
  with_server(() => {
    _ = sign_in("kim")
    r = record_id()
    make_remarks(1, 45)
    expect_remarks(r, total: 45, after: 0, first: 1, last: 20)
    expect_remarks(r, total: 45, after: 20, first: 21, last: 40)
    expect_remarks(r, total: 45, after: 40, first: 41, last: 45)

    make_remarks(46, 10_005)
    expect_remarks(r, total: 10_005, after: 0, first: 6, last: 25)
  })
}

test "between a question and its first ranking, only the teacher gets a recap" with scenarios {
  with_server(() => {
    gather(["ann", "bob"])
    r = record_id()
    _ = send("kim", "TELL Hello\n")
    n = ask("7 x 8?")
    both = whole_recap(r, ["TEACHER Hello", "QUESTION {n} 7 x 8?"])
    _ = receive("bob")
    expect send("bob", "RECAP 0\n") == ["ERR not_ranked"]
    expect send("kim", "RECAP 0\n") == both
    expect react("ann", n, 20).last() == "EARLY {n} ann 20"
    expect send("ann", "RECAP 0\n") == ["ERR not_ranked"]

    if each(true, false) {
      expect react("bob", n, 400).last() == "FLOOR {n} bob"
    } else {
      _ = send("kim", "CLOSE\n")
    }

    for name in ["ann", "bob"] {
      _ = receive(name)
      expect send(name, "RECAP 0\n") == both
    }
  })
}

// Reads a connection's lines as a device would. Each remark has to be the number that it's given.
fn expect_true_count(lines: [Text], total: Int) {
  var place: Int? = none, is_in_recap = false
  for line in lines {
    match line.words().list() {
      ["RECORD", _, latest] if not is_in_recap => (place, is_in_recap) = (latest.to_int(), true)
      ["ENTRY", number, "TEACHER", remark] => expect is_in_recap and remark == number
      ["END"] => is_in_recap = false
      ["TEACHER", remark] if not is_in_recap => {
        place = place.map(last => last + 1)
        expect place is none or remark.to_int() == place
      }
      else => panic("a line is out of place")
    }
  }

  expect place == total
}

test "a device can count its place, however its recaps fall among the remarks" with scenarios {
  with_server(() => {
    names = ["ann", "bob", "kim"]
    for name in names { _ = sign_in(name) }
    requests = ["RECAP 0\nRECAP 1\n", "RECAP 2\n", "TELL 1\nTELL 2\nRECAP 0\nTELL 3\nTELL 4\n"]
    heard = simulate(only: [], () => tasks.map_index(3, i => send(names[i], requests[i])))
    for i, name in names { expect_true_count(heard[i] + receive(name), total: 4) }
  })
}

test "someone else's flood of recaps costs nobody their turn or their hand" with scenarios {
  with_server(() => {
    n = give_ann_the_floor()
    lecture(20, listeners: ["ann", "bob"])
    cat = sign_in_deaf("cat")
    expect Net.write(cat, "RECAP 0\n".repeat(100)) is :sent
    expect send("ann", "SAY {n} 56\n") == ["ANSWER {n} ann 56"]
    expect send("kim", "NEXT\n").last() == "FLOOR {n} bob"
    expect receive("bob") == ["ANSWER {n} ann 56", "FREE {n}", "FLOOR {n} bob"]
  })
}

// Ann wins a question, and Bob hears her two lines. Returns the record's id and its entries.
fn hear_two_lines() -> (Int, List<Text>) {
  n = give_ann_the_floor()
  r = record_id()
  answers: List<Text> = ["ANSWER {n} ann Is it", "ANSWER {n} ann 56?"]
  _ = send("ann", "SAY {n} Is it\nSAY {n} 56?\n")
  expect receive("bob") == answers
  (r, ["QUESTION {n} What is 7 x 8?"] + answers)
}

// Ann takes 300 ms, and Bob 330.
fn expect_winner(winner: Str) {
  outwait_absentees()
  rejoin(["ann", "bob"])
  n = ask("And 8 x 8?")
  _ = react("ann", n, 300)
  expect react("bob", n, 330).last() == "FLOOR {n} {winner}"
  _ = receive("kim")
}

test "with --record, the id, the entries and the turns outlast a restart" with scenarios {
  with_record(() => {
    (r, entries) = hear_two_lines()
    match each("kill", "power cut", "shutdown") {
      "kill" => kill()
      "power cut" => power_loss()
      else => send_sigterm()
    }

    restart()
    expect turns_on_roll() == ["ann 1", "bob 0", "cat 0"]
    expect send("kim", "RECAP 0\n") == whole_recap(r, entries)
    expect_winner("bob")
    [total, entry, _] = send("kim", "RECAP 3\n") else panic("not one entry")
    expect total == "RECORD {r} 4" and entry.starts_with("ENTRY 4 QUESTION ")
  })
}

test "without --record, nothing is written, and each start begins a new record" with scenarios {
  with_server(() => {
    (r, _) = hear_two_lines()
    kill()
    restart()
    expect record_id() != r and send("kim", "RECAP 0\n") == whole_recap(record_id(), [])
    expect_winner("ann")
    expect scenarios.count_writes_containing("Is it") == 0
  })
}

test "a pupil who is taken off the class list keeps their entries and their count" with scenarios {
  with_record(() => {
    (r, entries) = hear_two_lines()
    restart(settings: [class_setting(["kim", "bob", "dan"])])
    expect turns_on_roll() == ["bob 0", "dan 0"]
    _ = sign_in("dan")
    expect send("dan", "RECAP 0\n") == whole_recap(r, entries)
    expect send("kim", "TELL Hi\n").last() == "TEACHER Hi"  // A save without Ann.

    restart(["kim"], [class_setting(["kim", "ann", "bob"])])
    expect turns_on_roll() == ["ann 1", "bob 0"]
  })
}

test "dropping old entries changes no number and no count, even across a restart" with scenarios {
  with_record(() => {
    (r, _) = hear_two_lines()
    for name in ["ann", "bob"] { close(name) }
    wait(1s)
    _ = receive("kim")
    make_remarks(4, 10_205)
    power_loss()
    restart(["kim"])
    expect_remarks(r, total: 10_205, after: 0, first: 206, last: 225)
    expect_remarks(r, total: 10_205, after: 10_190, first: 10_191, last: 10_205)
    expect turns_on_roll() == ["ann 1", "bob 0", "cat 0"]
  })
}

// Starts another relay, which has to say why it can't use the folder.
fn expect_refusal(folder: Str, why: Str) {
  result = scenarios.run_command("--listen 127.0.0.1:8091 --teacher kim --record {folder}")
  expect result.exit_code == 1 and result.stdout == "" and result.stderr.contains(why)
}

test "a relay won't start on a folder that's in use, or on a file" with scenarios {
  with_record(() => {
    (r, entries) = hear_two_lines()
    expect_refusal("lessons/year-3", why: "another relay is using it")
    scenarios.write_file("notes", "Buy chalk")
    expect_refusal("notes", why: "notes")
    expect scenarios.read_file("notes") == "Buy chalk"

    expect send("bob", "RECAP 0\n") == whole_recap(r, entries)
    expect send("kim", "TELL Yes\n").last() == "TEACHER Yes"
  })
}

test "a relay won't start if even the last words are damaged, and leaves them be" with scenarios {
  with_record(() => {
    _ = hear_two_lines()
    kill()
    path = "lessons/year-3/head"
    damaged = (scenarios.read_file_bytes(path) else panic("no head")).replace("56?", "54?")
    scenarios.write_file(path, damaged)
    expect_refusal("lessons/year-3", why: "damaged")
    expect scenarios.read_file_bytes(path) == damaged
  })
}

test "if a save fails, nobody gets the entry, and the relay exits" with scenarios {
  with_record(() => {
    n = give_ann_the_floor()
    r = record_id()
    since = checkpoint()
    scenarios.set_disk_fault(each(scenarios.DiskFault.full, :error, :error_after(1)))
    expect send("ann", "SAY {n} 56\nRECAP 0\n") == []
    for name in ["kim", "bob"] { expect receive(name) == [] }
    expect since.exit_codes() == [1] and since.was_logged("can't save the record")

    scenarios.set_disk_fault(:ok)
    restart()
    entries: List<Text> = ["QUESTION {n} What is 7 x 8?", "ANSWER {n} ann 56"]
    expect [(whole_recap(r, entries), "ann 1"), (whole_recap(r, entries[..1]), "ann 0")].has(
      (send("kim", "RECAP 0\n"), turns_on_roll()[0])
    )
  })
}

test "whatever fails, all that anyone heard is kept, and a turn counts if its words are"
    with scenarios {
  with_record(() => {
    n = give_ann_the_floor()
    r = record_id()
    question = "QUESTION {n} What is 7 x 8?"
    heard = simulate(() => {
      names = ["ann", "bob", "kim"]
      requests = ["SAY {n} Is it\nSAY {n} 56?\n", "RECAP 0\n", "TELL Go on\n"]
      firsts = tasks.map_index(3, i => send(names[i], requests[i]))
      List.filled_by(3, i => firsts[i] + receive(names[i]))
    })

    power_loss()
    restart()
    recap = send("kim", "RECAP 0\n")
    entries = recap[1..recap.size - 1].map(line => copy line["ENTRY 1 ".size..])
    expect recap == whole_recap(r, entries) and entries[0] == question
    for lines in heard {
      expect lines.filter(line => line.starts_with("ENTRY")).all(line => recap.has(line))
      live = lines.filter(line => line.starts_with("ANSWER") or line.starts_with("TEACHER"))
      expect entries[1..].first_items(live.size) == live
    }

    turns = if entries.has("ANSWER {n} ann Is it") { 1 } else { 0 }
    expect turns_on_roll() == ["ann {turns}", "bob 0", "cat 0"]
  })
}

test "a shutdown saves what was still waiting for the disk" with scenarios {
  with_record(() => {
    _ = sign_in("kim")
    r = record_id()
    since = checkpoint()
    scenarios.set_disk_fault(:slow(500ms))
    expect send("kim", "TELL One\n") + send("kim", "TELL Two\n") == []
    send_sigterm()
    expect since.exit_codes() == [0]

    scenarios.set_disk_fault(:ok)
    restart(["kim"])
    expect send("kim", "RECAP 0\n") == whole_recap(r, ["TEACHER One", "TEACHER Two"])
  })
}

fn stall_disk() { scenarios.set_disk_fault(:stalled("lessons/year-3")) }

fn free_disk() { scenarios.set_disk_fault(:ok) }

test "a shutdown gives up on a disk that doesn't answer" with scenarios {
  with_record(() => {
    _ = sign_in("kim")
    since = checkpoint()
    stall_disk()
    _ = send("kim", "TELL One\n")
    send_sigterm()
    expect since.exit_codes() == [1] and since.was_logged("can't save the record")
    expect receive("kim") == ["BYE stopping"]
  })
}

test "an entry waits for the disk, live or in a recap, and so does all that's behind it"
    with scenarios {
  with_record(() => {
    n = give_ann_the_floor()
    r = record_id()
    (question, answer) = ("QUESTION {n} What is 7 x 8?", "ANSWER {n} ann 56")
    stall_disk()
    expect send("ann", "SAY {n} 56\nSAY\n") + send("kim", "NEXT\n") + receive("bob") == []

    // The question itself was saved, so someone who joins needn't wait for it.
    expect sign_in("cat") == ["WELCOME cat pupil", question, "FLOOR {n} bob"]
    expect send("cat", "RECAP 0\n") == []

    free_disk()
    expect receive("ann") == [answer, "ERR bad_line", "FREE {n}", "FLOOR {n} bob"]
    expect receive("kim") == [answer, "FREE {n}", "RANKED {n} bob", "FLOOR {n} bob", "JOINED cat"]
    expect receive("cat") == whole_recap(r, [question, answer])
  })
}

test "someone who joins doesn't see a question before the rest of the class" with scenarios {
  with_record(() => {
    for name in ["kim", "ann"] { _ = sign_in(name) }
    stall_disk()
    _ = send("kim", "ASK Why?\n")
    expect sign_in("bob") == ["WELCOME bob pupil"]
    wait(5s)
    expect receive("ann") + receive("bob") == []

    free_disk()
    [question] = receive("ann") else panic("not one line")
    expect question.starts_with("QUESTION") and receive("bob") == [question]
  })
}

test "pings go on while the disk stalls, so nobody seems to have gone silent" with scenarios {
  with_record(() => {
    n = give_ann_the_floor()
    stall_disk()
    _ = send("ann", "SAY {n} 56\n")
    for _ in 0..70 {
      wait(1s)
      for name in ["ann", "bob"] {
        sent = ping_times(exchange(name, "")).last() else panic("no ping")
        expect send(name, "PONG {sent} {sent}\n") == []
      }
    }

    free_disk()
    for name in ["kim", "ann", "bob"] { expect receive(name) == ["ANSWER {n} ann 56"] }
  })
}

test "hands are taken while the disk stalls, and what it held back cuts nobody off" with scenarios {
  with_record(() => {
    n = gather_and_ask(["ann", "bob", "cat"])
    _ = react("ann", n, 300)
    wait(3s)
    for name in ["kim", "ann", "bob", "cat"] { expect receive(name).last() == "FLOOR {n} ann" }

    // Together, these are more than a connection may fall behind.
    stall_disk()
    words = "a".repeat(1000)
    expect send("kim", "TELL {words}\n".repeat(190)) == []
    expect send("ann", "SAY {n} {words}\n".repeat(100)) == []

    // The teacher's request waits for the disk, and the hands don't.
    expect send("kim", "NEXT\n") == []
    expect react("cat", n, 4000) + react("bob", n, 3900) == []
    wait(10s)

    free_disk()
    wait(1s)
    speech = List.filled(190, "TEACHER {words}") + List.filled(100, "ANSWER {n} ann {words}")
    expect receive("ann") == speech + ["FREE {n}", "FLOOR {n} bob"]
    expect receive("kim")
      == speech + [
        "RAISED {n} cat 4000",
        "RAISED {n} bob 3900",
        "FREE {n}",
        "RANKED {n} bob cat",
        "FLOOR {n} bob",
      ]
  })
}

// Answers the pupil's next ping, with a clock that reads `clock`. No other line may be waiting.
fn answer_ping(name: Str, clock: Int) {
  wait(250ms)
  lines = exchange(name, "")
  sent = ping_times(lines)
  expect sent.size == lines.size
  _ = exchange(name, "PONG {sent.last() else panic("no ping")} {clock}\n")
}

fn expect_pupils_get(lines: [Text]) {
  for name in all_pupils { expect receive(name) == lines }
}

// Nobody answers a ping, so the call takes the whole waiting limit.
fn call_on(name: Str, n: Int) {
  expect send("kim", "CALL {name}\n") == []
  wait(3s)
  expect receive("kim") == ["RANKED {n} {name}", "FLOOR {n} {name}"]
  expect_pupils_get(["FLOOR {n} {name}"])
}

fn end_turn(n: Int) {
  expect send("kim", "NEXT\n") == ["FREE {n}"]
  expect_pupils_get(["FREE {n}"])
}

test "when nobody raises a hand, the teacher can call on a pupil for an ordinary turn"
    with scenarios {
  with_server(() => {
    n = gather_and_ask(all_pupils)
    send_seen(all_pupils, n)
    r = record_id()
    wait(2s)
    expect send("kim", "TELL Try 7 x 7 first\n") == ["ERR not_ranked"]
    call_on("bob", n)

    (hint, answer) = ("TEACHER Try 7 x 7 first", "ANSWER {n} bob 56")
    expect send("kim", "TELL Try 7 x 7 first\n") == [hint]
    expect_pupils_get([hint])
    expect send("ann", "SAY {n} 54\n") == ["ERR not_your_turn"]
    expect send("bob", "SAY {n} 56\n") == [answer]
    for name in ["kim", "ann", "cat"] { expect receive(name) == [answer] }

    expect turns_on_roll() == ["ann 0", "bob 1", "cat 0"]
    expect send("ann", "RECAP 0\n") == whole_recap(r, ["QUESTION {n} What is 7 x 8?", hint, answer])
  })
}

test "a called pupil who says nothing has used up their hand, but no turn is counted"
    with scenarios {
  with_server(() => {
    n = gather_and_ask(all_pupils)
    send_seen(all_pupils, n)
    call_on("bob", n)
    end_turn(n)
    expect turns_on_roll() == ["ann 0", "bob 0", "cat 0"]
    expect send("kim", "CALL bob\n") == ["ERR cannot_call"]
    expect react("bob", n, 900) == ["ERR already_raised"]
    call_on("cat", n)
  })
}

test "a hand that goes up in a called turn gets the next one" with scenarios {
  with_server(() => {
    n = gather_and_ask(all_pupils)
    send_seen(all_pupils, n)
    call_on("bob", n)
    expect send("ann", "HAND {n} 3500\n") == ["RAISED {n} ann 3500"]
    expect receive("kim") == ["RAISED {n} ann 3500"]
    wait(750ms)
    answer_ping("cat", clock: 4800)
    expect send("kim", "CALL cat\n") == ["ERR floor_is_taken"]
    expect_pupils_get([])

    expect send("kim", "NEXT\n") == ["FREE {n}", "RANKED {n} ann", "FLOOR {n} ann"]
    expect_pupils_get(["FREE {n}", "FLOOR {n} ann"])
  })
}

test "the teacher can call between turns, and the turn outlasts a dropped link" with scenarios {
  with_server(() => {
    n = gather_and_ask(all_pupils)
    send_seen(all_pupils, n)
    _ = react("ann", n, 300)
    for name in ["bob", "cat"] { answer_ping(name, clock: 500) }
    expect send("ann", "SAY {n} 54\n") == ["FLOOR {n} ann", "ANSWER {n} ann 54"]
    for name in ["kim", "bob", "cat"] { expect receive(name).last() == "ANSWER {n} ann 54" }
    end_turn(n)

    expect send("kim", "CALL ann\n") == ["ERR cannot_call"]
    call_on("cat", n)
    expect reconnect("cat") == ["WELCOME cat pupil", "QUESTION {n} What is 7 x 8?", "FLOOR {n} cat"]
  })
}

test "a call that's refused gives nobody the floor" with scenarios {
  with_server(() => {
    gather(all_pupils)
    expect send("kim", "CALL ann\n") == ["ERR not_open"]
    leave("cat")
    n = ask(listeners: ["ann", "bob"])
    send_seen(["ann", "bob"], n)
    for name in ["cat", "dan", "kim"] { expect send("kim", "CALL {name}\n") == ["ERR cannot_call"] }
    for line in ["CALL", "CALL ann bob"] {
      for name in ["kim", "ann"] { expect send(name, "{line}\n") == ["ERR bad_line"] }
    }

    expect send("ann", "CALL bob\n") == ["ERR not_allowed"]
    wait(4s)
    for name in ["kim", "ann", "bob"] { expect receive(name) == [] }
  })
}

test "a call can't pass over a hand while the class waits for a slow home" with scenarios {
  with_server(() => {
    gather(all_pupils)
    leave("cat")
    n = ask(listeners: ["ann", "bob"])
    send_seen(["ann", "bob"], n)
    _ = react("ann", n, 400)
    raised = Clock.monotonic()
    expect receive("kim") == ["RAISED {n} ann 400"]
    answer_ping("bob", clock: 700)
    expect send("kim", "CALL bob\n") == ["ERR hands_are_up"]

    wait(2800ms - (Clock.monotonic() - raised))
    expect receive("kim") == []
    wait(200ms)
    expect receive("kim") == ["RANKED {n} ann", "FLOOR {n} ann"]
  })
}

test "with --record, a called turn still counts after a kill" with scenarios {
  with_record(() => {
    n = gather_and_ask(all_pupils)
    send_seen(all_pupils, n)
    call_on("bob", n)
    _ = send("bob", "SAY {n} 56\n")
    expect receive("ann") == ["ANSWER {n} bob 56"]
    kill()
    restart(all_pupils + ["kim"])
    expect turns_on_roll() == ["ann 0", "bob 1", "cat 0"]

    outwait_absentees()
    rejoin(["ann", "bob"])
    next = ask(listeners: ["ann", "bob"])
    _ = react("bob", next, 300)
    expect react("ann", next, 330).last() == "FLOOR {next} ann"
  })
}

test "of a call and a hand that arrive together, the hand gets the floor" with scenarios {
  with_server(() => {
    n = gather_and_ask(all_pupils)
    send_seen(all_pupils, n)
    wait(400ms)
    (names, requests) = (["kim", "ann", "bob"], ["CALL cat\n", "HAND {n} 400\n", "CALL bob\n"])
    heard = simulate(only: [], () => tasks.map_index(3, i => send(names[i], requests[i])))
    wait(3s)
    expect heard[0] + receive("kim")
      == ["RAISED {n} ann 400", "ERR hands_are_up", "RANKED {n} ann", "FLOOR {n} ann"]
    expect receive("cat") == ["FLOOR {n} ann"]
  })
}

// Ann is 600 ms away.
fn class_with_far_ann(reaction: Int?) -> Class {
  var class = Class()
  class.device("ann").delay = 600
  class.device("ann").reaction = reaction
  class.gather()
  class
}

test "a call doesn't pass over a quicker hand that's on its way" with scenarios {
  reaction = each(300, 800)
  with_server(() => {
    var class = class_with_far_ann(reaction)
    n = class.ask(1000)
    class.send("kim", "CALL bob")
    class.run_for(4000)
    expect class.heard("kim")
      == ["RAISED {n} ann {reaction}", "ERR hands_are_up", "RANKED {n} ann", "FLOOR {n} ann"]
    class.expect_one_floor("FLOOR {n} ann")
  })
}

test "nor does a call between turns" with scenarios {
  with_server(() => {
    var class = class_with_far_ann(reaction: 5000)
    class.device("cat").reaction = 400
    n = class.ask(4000)
    class.expect_one_floor("FLOOR {n} cat")
    class.send("kim", "NEXT")
    class.run_for(1500)
    expect class.heard("kim").last() == "FREE {n}"

    class.send("kim", "CALL bob")
    class.run_for(4000)
    expect class.heard("kim")
      == ["RAISED {n} ann 5000", "ERR hands_are_up", "RANKED {n} ann", "FLOOR {n} ann"]
    class.expect_one_floor("FLOOR {n} ann")
  })
}

test "a false start that's on its way stops a call on its pupil, and no other" with scenarios {
  called = each("ann", "bob")
  with_server(() => {
    var class = class_with_far_ann(reaction: 20)
    n = class.ask(900)
    class.send("kim", "CALL {called}")
    class.run_for(4000)
    if called == "ann" {
      expect class.heard("kim") == ["EARLY {n} ann 20", "ERR cannot_call"]
      expect class.heard("ann") + class.heard("bob") + class.heard("cat") == ["EARLY {n} ann 20"]
    } else {
      expect class.heard("kim") == ["EARLY {n} ann 20", "RANKED {n} bob", "FLOOR {n} bob"]
      class.expect_one_floor("FLOOR {n} bob")
    }
  })
}

test "the teacher's next request waits behind her call, and a pupil's doesn't" with scenarios {
  (delay, soonest, latest) = each((600, 1100, 1600), (0, 0, 400))
  with_server(() => {
    var class = Class()
    class.device("ann").delay = delay
    class.gather()
    n = class.ask(1000)
    class.send("kim", "CALL bob\nTELL Try 7 x 7 first")
    if delay > 0 {
      class.run_for(500)
      class.send("cat", "RECAP 0")
      class.run_for(20)
      expect class.heard("cat") == ["ERR not_ranked"]
      class.run_for(soonest - 520)
      expect class.heard("kim") == []
    }

    class.run_for(latest - soonest)
    lines: List<Text> = ["FLOOR {n} bob", "TEACHER Try 7 x 7 first"]
    expect class.heard("kim") == ["RANKED {n} bob"] + lines
    for name in ["bob", "cat"] { expect class.heard(name) == lines }
    class.run_for(delay)
    expect class.heard("ann") == lines
  })
}

test "a call waits the limit for a pupil who has just left, unless its own pupil leaves"
    with scenarios {
  with_server(() => {
    var (class, n) = class_waiting_for_cat()
    class.send("kim", "CALL bob")
    if each(true, false) {
      class.run_for(2990)
      expect class.heard("kim") == []
      class.run_for(30)
      expect class.heard("kim") == ["RANKED {n} bob", "FLOOR {n} bob"]
    } else {
      class.run_for(1000)
      class.leave("bob")
      class.run_for(20)
      expect class.heard("kim") == ["LEFT bob", "ERR cannot_call"]
      class.run_for(4000)
      expect class.heard("kim") + class.heard("ann") == []
    }
  })
}

test "no reply passes a call's, even one to a line that isn't a request" with scenarios {
  (line, reply) = each<(Text, Str)>(
    ("next", "ERR bad_line"),
    ("a".repeat(1025), "ERR too_long"),
    ("a".repeat(65_537), "BYE bad_line"),
    ("RECAP 1", "END"),
    ("CALL cat", "ERR floor_is_taken"),
  )

  with_server(() => {
    n = gather_and_ask(all_pupils)
    send_seen(all_pupils, n)
    expect send("kim", "CALL bob\n{line}\n") == []
    wait(3s)
    replies = receive("kim")
    expect replies[..2] == ["RANKED {n} bob", "FLOOR {n} bob"] and replies.last() == reply
  })
}

test "a waiting call outlasts the teacher's connection, and her new one waits too" with scenarios {
  with_server(() => {
    n = gather_and_ask(all_pupils)
    send_seen(all_pupils, n)
    _ = send("kim", "CALL bob\nCLOSE\n")
    expect reconnect("kim") == ["WELCOME kim teacher", "QUESTION {n} What is 7 x 8?"]
    expect send("kim", "TELL Go on\n") == []
    wait(3s)
    expect receive("kim") == ["RANKED {n} bob", "FLOOR {n} bob", "TEACHER Go on"]
  })
}

test "a waiting call doesn't hold up a shutdown" with scenarios {
  with_server(flags: ["--waiting-limit", "10m"], () => {
    n = gather_and_ask(all_pupils)
    send_seen(all_pupils, n)
    _ = send("kim", "CALL bob\n")
    (since, began) = (checkpoint(), Clock.monotonic())
    send_sigterm()
    expect since.exit_codes() == [0] and Clock.monotonic() - began < 4s
    expect receive("kim").last() == "BYE stopping"
  })
}

// Cat leaves just before the question, so each call waits the whole limit. Returns the class and
// the question's number, 1 s after it was asked.
fn class_waiting_for_cat(ann_reaction: Int? = none) -> (Class, Text) {
  var class = Class()
  class.device("ann").reaction = ann_reaction
  class.gather()
  class.leave("cat")
  n = class.ask(1000)
  expect class.heard("kim") == ["LEFT cat"]
  (class, n)
}

test "a call that's sent behind another is timed from when it's taken up" with scenarios {
  with_server(() => {
    var (class, n) = class_waiting_for_cat()
    class.send("kim", "CALL bob\nNEXT\nCALL ann")
    class.expect_kim_gets(3000, ["RANKED {n} bob", "FLOOR {n} bob", "FREE {n}"])
    class.expect_kim_gets(2980, ["RANKED {n} ann", "FLOOR {n} ann"])
  })
}

test "a hand that's slower than a waiting call still stops it, and waits its own limit"
    with scenarios {
  with_server(() => {
    var (class, n) = class_waiting_for_cat(ann_reaction: 3000)
    class.send("kim", "CALL bob\nTELL Go on")
    class.expect_kim_gets(2010, ["RAISED {n} ann 3000", "ERR hands_are_up", "ERR not_ranked"])
    class.expect_kim_gets(2980, ["RANKED {n} ann", "FLOOR {n} ann"])
  })
}

test "a waiting call outlasts its pupil's change of connection" with scenarios {
  with_server(() => {
    var (class, n) = class_waiting_for_cat()
    class.send("kim", "CALL bob")
    class.run_for(1000)
    class.join_again("bob")
    class.run_for(20)
    expect class.heard("bob") == ["BYE replaced"]
    expect class.heard("kim") == ["JOINED bob"]
    class.expect_kim_gets(1980, ["RANKED {n} bob", "FLOOR {n} bob"])
    expect class.heard("bob again") == ["WELCOME bob pupil", "FLOOR {n} bob"]
  })
}

test "with a waiting limit of 0ms, a call is granted at once" with scenarios {
  with_server(flags: ["--waiting-limit", "0ms"], () => {
    var (class, n) = class_waiting_for_cat()
    class.send("kim", "CALL bob")
    class.run_for(20)
    expect class.heard("kim") == ["RANKED {n} bob", "FLOOR {n} bob"]
  })
}

test "a restart forgets a waiting call, and the requests behind it" with scenarios {
  with_record(() => {
    var (class, n) = class_waiting_for_cat()
    class.send("kim", "CALL bob\nTELL Go on")
    class.run_for(1000)
    class.restart(rejoining: ["kim"])
    class.run_for(3520)
    expect class.heard_with_questions("kim") == ["WELCOME kim teacher"]

    class.send("kim", "RECAP 0\nCALL bob\nROLL")
    class.run_for(20)
    replies = class.heard("kim")
    expect replies[0].words().list() is ["RECORD", _, "1"]
    expect replies[1..] == [
      "ENTRY 1 QUESTION {n} What is 7 x 8?",
      "END",
      "ERR not_open",
      "PUPIL ann away 0 - -",
      "PUPIL bob away 0 - -",
      "PUPIL cat away 0 - -",
      "END",
    ]
  })
}

// Bob is 1 s away, and quicker than Ann.
fn class_with_far_bob() -> Class {
  var class = Class()
  class.device("bob").delay = 1000
  class.device("bob").reaction = 300
  class.device("ann").reaction = 900
  class.gather()
  class
}

test "after a restart, a question waits for a far child who is still reconnecting" with scenarios {
  with_server(each<List<Str>>([], ["--record", "lessons/year-3"]), () => {
    var class = class_with_far_bob()
    class.restart(rejoining: ["kim", "ann", "cat"])
    class.run_for(1000)
    expect not class.heard("kim").any(line => line.starts_with("LEFT"))
    n = class.ask(200)
    class.join("bob")
    class.run_for(5000)
    expect class.heard("kim") == [
      "RAISED {n} ann 900",
      "JOINED bob",
      "RAISED {n} bob 300",
      "RANKED {n} bob ann",
      "FLOOR {n} bob",
    ]

    class.expect_one_floor("FLOOR {n} bob")
  })
}

test "70 s after a restart, a question doesn't wait for a child who hasn't joined" with scenarios {
  with_server(() => {
    var class = class_with_far_bob()
    class.restart(rejoining: ["kim", "ann", "cat"])
    class.run_for(70_000)
    n = class.ask(1100)
    expect class.heard("kim").last() == "FLOOR {n} ann"
  })
}
