// Catching up by RECAP.
import tasks
import server/scenarios { close, wait }
import ../main { with_server }
import ../scripted {
  ask, expect_remarks, gather, gather_and_ask, give_ann_the_floor, lecture, make_remarks, react,
  receive, record_id, send, sign_in, sign_in_deaf, whole_recap,
}

with scenarios

test "a recap has what the class heard, and goes only to whoever asked" {
  with_server(() => {
    gather(["ann", "bob"])
    r = record_id()
    expect send("ann", "RECAP 0\n") == ["RECORD {r} 0", "END"]

    _ = send("kim", "TELL Good morning\n")
    n = ask("7 x 8?")
    for (name, ms) in [("ann", 300), ("bob", 700)] { _ = react(name, n, ms) }
    expect send("bob", "SAY {n} 54\n") == ["ERR not_your_turn"]
    _ = send("ann", "SAY {n} 56\n")
    for name in ["bob", "kim"] { _ = receive(name) }

    expect send("bob", "RECAP 0\n") == [
      "RECORD {r} 3",
      "ENTRY 1 TEACHER Good morning",
      "ENTRY 2 QUESTION {n} 7 x 8?",
      "ENTRY 3 ANSWER {n} ann 56",
      "END",
    ]

    for name in ["ann", "kim"] { expect receive(name) == [] }
    for after in ["3", "99", "9".repeat(30)] {
      expect send("bob", "RECAP {after}\n") == ["RECORD {r} 3", "END"]
    }

    for line in ["RECAP", "RECAP -1", "RECAP 1 2"] {
      expect send("bob", "{line}\n") == ["ERR bad_line"]
    }
  })
}

test "a teacher whose link dropped gets the answer that she missed" {
  with_server(() => {
    n = gather_and_ask(["ann", "bob"])
    r = record_id()
    _ = react("ann", n, 300)
    wait(3s)
    close("kim")
    _ = send("ann", "SAY {n} 7\t8\n")
    expect sign_in("kim") == ["WELCOME kim teacher", "QUESTION {n} What is 7 x 8?", "FLOOR {n} ann"]
    expect send("kim", "RECAP 1\n") == ["RECORD {r} 2", "ENTRY 2 ANSWER {n} ann 7 8", "END"]
  })
}

test "a recap has 20 entries at most, of the latest 10,000" {
  with_server(() => {
    _ = sign_in("kim")
    r = record_id()
    make_remarks(1, 45)
    expect_remarks(r, total: 45, after: 0, first: 1, last: 20)
    expect_remarks(r, total: 45, after: 20, first: 21, last: 40)
    expect_remarks(r, total: 45, after: 40, first: 41, last: 45)

    make_remarks(46, 10_005)
    expect_remarks(r, total: 10_005, after: 0, first: 6, last: 25)
  })
}

test "between a question and its first ranking, only the teacher gets a recap" {
  with_server(() => {
    gather(["ann", "bob"])
    r = record_id()
    _ = send("kim", "TELL Hello\n")
    n = ask("7 x 8?")
    both = whole_recap(r, ["TEACHER Hello", "QUESTION {n} 7 x 8?"])
    _ = receive("bob")
    expect send("bob", "RECAP 0\n") == ["ERR not_ranked"]
    expect send("kim", "RECAP 0\n") == both
    expect react("ann", n, 20).last() == "EARLY {n} ann 20"
    expect send("ann", "RECAP 0\n") == ["ERR not_ranked"]

    if each(true, false) {
      expect react("bob", n, 400).last() == "FLOOR {n} bob"
    } else {
      _ = send("kim", "CLOSE\n")
    }

    for name in ["ann", "bob"] {
      _ = receive(name)
      expect send(name, "RECAP 0\n") == both
    }
  })
}

// Reads a connection's lines as a device would. Each remark has to be the number that it's given.
fn expect_true_count(lines: [Text], total: Int) {
  var place: Int? = none, is_in_recap = false
  for line in lines {
    match line.words().list() {
      ["RECORD", _, latest] if not is_in_recap => (place, is_in_recap) = (latest.to_int(), true)
      ["ENTRY", number, "TEACHER", remark] => expect is_in_recap and remark == number
      ["END"] => is_in_recap = false
      ["TEACHER", remark] if not is_in_recap => {
        place = place.map(last => last + 1)
        expect place is none or remark.to_int() == place
      }
      else => panic("a line is out of place")
    }
  }

  expect place == total
}

test "a device can count its place, however its recaps fall among the remarks" {
  with_server(() => {
    names = ["ann", "bob", "kim"]
    for name in names { _ = sign_in(name) }
    requests = ["RECAP 0\nRECAP 1\n", "RECAP 2\n", "TELL 1\nTELL 2\nRECAP 0\nTELL 3\nTELL 4\n"]
    heard = simulate(only: [], () => tasks.map_index(3, i => send(names[i], requests[i])))
    for i, name in names { expect_true_count(heard[i] + receive(name), total: 4) }
  })
}

test "someone else's flood of recaps costs nobody their turn or their hand" {
  with_server(() => {
    n = give_ann_the_floor()
    lecture(20, listeners: ["ann", "bob"])
    cat = sign_in_deaf("cat")
    expect Net.write(cat, "RECAP 0\n".repeat(100)) is :sent
    expect send("ann", "SAY {n} 56\n") == ["ANSWER {n} ann 56"]
    expect send("kim", "NEXT\n").last() == "FLOOR {n} bob"
    expect receive("bob") == ["ANSWER {n} ann 56", "FREE {n}", "FLOOR {n} bob"]
  })
}
