// Homes that stop sending.
import server/scenarios { close, wait }
import ../devices { Class }
import ../main { with_server }
import ../scripted { Backlog, lecture, receive, send, sign_in, sign_in_deaf }

with scenarios

test "the teacher is told who comes and goes, and a silent home is dropped" {
  with_server(() => {
    for name in ["kim", "ann", "bob"] { _ = sign_in(name) }
    close("bob")
    wait(65s)
    expect receive("ann") == ["BYE silent"]
    expect receive("kim") == ["JOINED ann", "JOINED bob", "LEFT bob", "LEFT ann"]
  })
}

test "a pupil who is dropped as silent keeps the floor, and can come back to speak" {
  with_server(() => {
    var class = Class()
    class.device("ann").reaction = 400
    class.gather()
    n = class.ask(1000)
    expect class.heard("kim").last() == "FLOOR {n} ann"

    class.send("ann", "SEEN {n} 0")  // Her last line, which changes nothing.
    class.run_for(10)
    class.hold("ann", 70_000)
    class.run_for(59_980)
    expect class.heard("kim") == []
    class.run_for(5000)
    expect class.heard("kim") == ["LEFT ann"]

    class.run_for(5000)
    class.send("kim", "CALL bob")
    class.run_for(20)
    expect class.heard("kim") == ["ERR floor_is_taken"]
    expect class.heard("ann").last() == "BYE silent"

    class.leave("ann")
    class.join("ann")
    class.run_for(20)
    expect class.heard_with_questions("ann")
      == ["WELCOME ann pupil", "QUESTION {n} What is 7 x 8?", "FLOOR {n} ann"]
    class.send("ann", "SAY {n} 56")
    class.run_for(20)
    expect class.heard("ann") == ["ANSWER {n} ann 56"]
    expect class.heard("kim") == ["JOINED ann", "ANSWER {n} ann 56"]
  })
}

test "a long paste that takes minutes to arrive isn't silence, until it stops" {
  with_server(() => {
    _ = sign_in("ann")
    for _ in 0..4 {
      wait(40s)
      expect send("ann", "a".repeat(16_384)) == []
    }

    if each(true, false) { expect send("ann", "\n") == ["ERR too_long"] }
    wait(59s)
    expect receive("ann") == []
    wait(1s)
    expect receive("ann") == ["BYE silent"]
  })
}

test "a line that never ends closes the connection, for its length or for silence" {
  (size, pause, farewell) = each((65_537, 60s, "silent"), (65_538, 0s, "bad_line"))
  with_server(() => {
    _ = sign_in("ann")
    replies = send("ann", "a".repeat(size))
    wait(pause)
    expect replies + receive("ann") == ["BYE {farewell}"]
  })
}

type Pause = Int where 0 <= it <= 58  // In seconds.

type Utterance = request | slip | part_of_a_line

test "a pupil is dropped 60 to 65 s after their last line, whatever else their link carries" (
  utterances: [(Pause, Utterance); 4],
  backlog: Backlog,
) {
  with_server(() => {
    ann = sign_in_deaf("ann")
    var last_line = Clock.monotonic()
    _ = sign_in("kim")
    for (pause, utterance) in utterances {
      if Clock.monotonic() + pause * 1s - last_line > 58s { break }
      wait(pause * 1s)
      text = match utterance {
        :request => "PONG 0 0\n"
        :slip => "\n"
        :part_of_a_line => "PO"
      }

      expect Net.write(ann, text) is :sent
      if utterance is not :part_of_a_line { last_line = Clock.monotonic() }
    }

    lecture(backlog, listeners: [])
    wait(last_line + 59_800ms - Clock.monotonic())
    expect not receive("kim").has("LEFT ann")
    wait(5s)
    expect receive("kim") == ["LEFT ann"]
  })
}
