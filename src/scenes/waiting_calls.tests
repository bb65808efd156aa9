// How long a call waits, what stops it, and what waits behind it.
import server/scenarios { checkpoint, send_sigterm, wait }
import ../devices { Class }
import ../main { with_record, with_server }
import ../scripted { all_pupils, gather_and_ask, receive, reconnect, send, send_seen }

with scenarios

// Ann is 600 ms away.
fn class_with_far_ann(reaction: Int?) -> Class {
  var class = Class()
  class.device("ann").delay = 600
  class.device("ann").reaction = reaction
  class.gather()
  class
}

// Cat leaves just before the question, so each call waits the whole limit. Returns the class and
// the question's number, 1 s after it was asked.
fn class_waiting_for_cat(ann_reaction: Int? = none) -> (Class, Text) {
  var class = Class()
  class.device("ann").reaction = ann_reaction
  class.gather()
  class.leave("cat")
  n = class.ask(1000)
  expect class.heard("kim") == ["LEFT cat"]
  (class, n)
}

test "a call doesn't pass over a quicker hand that's on its way" {
  reaction = each(300, 800)
  with_server(() => {
    var class = class_with_far_ann(reaction)
    n = class.ask(1000)
    class.send("kim", "CALL bob")
    class.run_for(4000)
    expect class.heard("kim")
      == ["RAISED {n} ann {reaction}", "ERR hands_are_up", "RANKED {n} ann", "FLOOR {n} ann"]
    class.expect_one_floor("FLOOR {n} ann")
  })
}

test "a call between turns doesn't pass over a quicker hand that's on its way" {
  with_server(() => {
    var class = class_with_far_ann(reaction: 5000)
    class.device("cat").reaction = 400
    n = class.ask(4000)
    class.expect_one_floor("FLOOR {n} cat")
    class.send("kim", "NEXT")
    class.run_for(1500)
    expect class.heard("kim").last() == "FREE {n}"

    class.send("kim", "CALL bob")
    class.run_for(4000)
    expect class.heard("kim")
      == ["RAISED {n} ann 5000", "ERR hands_are_up", "RANKED {n} ann", "FLOOR {n} ann"]
    class.expect_one_floor("FLOOR {n} ann")
  })
}

test "a false start that's on its way stops a call on its pupil, and no other" {
  called = each("ann", "bob")
  with_server(() => {
    var class = class_with_far_ann(reaction: 20)
    n = class.ask(900)
    class.send("kim", "CALL {called}")
    class.run_for(4000)
    if called == "ann" {
      expect class.heard("kim") == ["EARLY {n} ann 20", "ERR cannot_call"]
      expect class.heard("ann") + class.heard("bob") + class.heard("cat") == ["EARLY {n} ann 20"]
    } else {
      expect class.heard("kim") == ["EARLY {n} ann 20", "RANKED {n} bob", "FLOOR {n} bob"]
      class.expect_one_floor("FLOOR {n} bob")
    }
  })
}

test "a hand that's slower than a waiting call still stops it, and waits its own limit" {
  with_server(() => {
    var (class, n) = class_waiting_for_cat(ann_reaction: 3000)
    class.send("kim", "CALL bob\nTELL Go on")
    class.expect_kim_gets(2010, ["RAISED {n} ann 3000", "ERR hands_are_up", "ERR not_ranked"])
    class.expect_kim_gets(2980, ["RANKED {n} ann", "FLOOR {n} ann"])
  })
}

test "a call waits the limit for a pupil who has just left, unless its own pupil leaves" {
  with_server(() => {
    var (class, n) = class_waiting_for_cat()
    class.send("kim", "CALL bob")
    if each(true, false) {
      class.run_for(2990)
      expect class.heard("kim") == []
      class.run_for(30)
      expect class.heard("kim") == ["RANKED {n} bob", "FLOOR {n} bob"]
    } else {
      class.run_for(1000)
      class.leave("bob")
      class.run_for(20)
      expect class.heard("kim") == ["LEFT bob", "ERR cannot_call"]
      class.run_for(4000)
      expect class.heard("kim") + class.heard("ann") == []
    }
  })
}

test "with a waiting limit of 0ms, a call is granted at once" {
  with_server(flags: ["--waiting-limit", "0ms"], () => {
    var (class, n) = class_waiting_for_cat()
    class.send("kim", "CALL bob")
    class.run_for(20)
    expect class.heard("kim") == ["RANKED {n} bob", "FLOOR {n} bob"]
  })
}

test "the teacher's next request waits behind her call, and a pupil's doesn't" {
  (delay, soonest, latest) = each((600, 1100, 1600), (0, 0, 400))
  with_server(() => {
    var class = Class()
    class.device("ann").delay = delay
    class.gather()
    n = class.ask(1000)
    class.send("kim", "CALL bob\nTELL Try 7 x 7 first")
    if delay > 0 {
      class.run_for(500)
      class.send("cat", "RECAP 0")
      class.run_for(20)
      expect class.heard("cat") == ["ERR not_ranked"]
      class.run_for(soonest - 520)
      expect class.heard("kim") == []
    }

    class.run_for(latest - soonest)
    lines: List<Text> = ["FLOOR {n} bob", "TEACHER Try 7 x 7 first"]
    expect class.heard("kim") == ["RANKED {n} bob"] + lines
    for name in ["bob", "cat"] { expect class.heard(name) == lines }
    class.run_for(delay)
    expect class.heard("ann") == lines
  })
}

test "a call that's sent behind another is timed from when it's taken up" {
  with_server(() => {
    var (class, n) = class_waiting_for_cat()
    class.send("kim", "CALL bob\nNEXT\nCALL ann")
    class.expect_kim_gets(3000, ["RANKED {n} bob", "FLOOR {n} bob", "FREE {n}"])
    class.expect_kim_gets(2980, ["RANKED {n} ann", "FLOOR {n} ann"])
  })
}

test "no reply passes a call's, even one to a line that isn't a request" {
  (line, reply) = each<(Text, Str)>(
    ("next", "ERR bad_line"),
    ("a".repeat(1025), "ERR too_long"),
    ("a".repeat(65_537), "BYE bad_line"),
    ("RECAP 1", "END"),
    ("CALL cat", "ERR floor_is_taken"),
  )

  with_server(() => {
    n = gather_and_ask(all_pupils)
    send_seen(all_pupils, n)
    expect send("kim", "CALL bob\n{line}\n") == []
    wait(3s)
    replies = receive("kim")
    expect replies[..2] == ["RANKED {n} bob", "FLOOR {n} bob"] and replies.last() == reply
  })
}

test "a waiting call outlasts its pupil's change of connection" {
  with_server(() => {
    var (class, n) = class_waiting_for_cat()
    class.send("kim", "CALL bob")
    class.run_for(1000)
    class.join_again("bob")
    class.run_for(20)
    expect class.heard("bob") == ["BYE replaced"]
    expect class.heard("kim") == ["JOINED bob"]
    class.expect_kim_gets(1980, ["RANKED {n} bob", "FLOOR {n} bob"])
    expect class.heard("bob again") == ["WELCOME bob pupil", "FLOOR {n} bob"]
  })
}

test "a waiting call outlasts the teacher's connection, and her new one waits too" {
  with_server(() => {
    n = gather_and_ask(all_pupils)
    send_seen(all_pupils, n)
    _ = send("kim", "CALL bob\nCLOSE\n")
    expect reconnect("kim") == ["WELCOME kim teacher", "QUESTION {n} What is 7 x 8?"]
    expect send("kim", "TELL Go on\n") == []
    wait(3s)
    expect receive("kim") == ["RANKED {n} bob", "FLOOR {n} bob", "TEACHER Go on"]
  })
}

test "a waiting call doesn't hold up a shutdown" {
  with_server(flags: ["--waiting-limit", "10m"], () => {
    n = gather_and_ask(all_pupils)
    send_seen(all_pupils, n)
    _ = send("kim", "CALL bob\n")
    (since, began) = (checkpoint(), Clock.monotonic())
    send_sigterm()
    expect since.exit_codes() == [0] and Clock.monotonic() - began < 4s
    expect receive("kim").last() == "BYE stopping"
  })
}

test "a restart forgets a waiting call, and the requests behind it" {
  with_record(() => {
    var (class, n) = class_waiting_for_cat()
    class.send("kim", "CALL bob\nTELL Go on")
    class.run_for(1000)
    class.restart(rejoining: ["kim"])
    class.run_for(3520)
    expect class.heard_with_questions("kim") == ["WELCOME kim teacher"]

    class.send("kim", "RECAP 0\nCALL bob\nROLL")
    class.run_for(20)
    replies = class.heard("kim")
    expect replies[0].words().list() is ["RECORD", _, "1"]
    expect replies[1..] == [
      "ENTRY 1 QUESTION {n} What is 7 x 8?",
      "END",
      "ERR not_open",
      "PUPIL ann away 0 - -",
      "PUPIL bob away 0 - -",
      "PUPIL cat away 0 - -",
      "END",
    ]
  })
}
