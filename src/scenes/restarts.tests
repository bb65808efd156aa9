// Questions and hands across a restart. saved_record.tests has what the disk keeps.
import server/scenarios { kill, move_clock, wait }
import ../devices { Class, token }
import ../main { with_server }
import ../scripted { ask, gather_and_ask, receive, rejoin, restart, send, sign_in }

with scenarios

test "a hand that's repeated after a restart doesn't count for a new question" {
  with_server(() => {
    earlier = gather_and_ask(["bob"])
    hand = "SEEN {earlier} 0\nHAND {earlier} 200\n"
    _ = send("bob", hand)
    kill()
    restart(["kim", "bob"])

    rejoin(["ann"])
    n = ask(listeners: ["ann"])
    _ = send("bob", "HELLO {token("bob")}\n{hand}")
    wait(500ms)
    _ = send("ann", "SEEN {n} 0\nHAND {n} 500\n")
    wait(3s)
    expect receive("kim").last() == "FLOOR {n} ann"
  })
}

type QuestionCount = Int where 0 <= it <= 10

// The number is all that ties a device's lines to a question.
test "no two questions share a number, even across restarts" (runs: [QuestionCount; 3]) {
  with_server(() => {
    first_date = Clock.now()
    var numbers = Set<Int>()
    _ = sign_in("kim")
    for count in runs {
      for _ in 0..count { expect numbers.add(ask("Why?")) }

      move_clock(first_date - Clock.now())  // A machine that loses power may lose the date too.
      kill()
      restart(["kim"])
    }
  })
}

// Bob is 1 s away, and quicker than Ann.
fn class_with_far_bob() -> Class {
  var class = Class()
  class.device("bob").delay = 1000
  class.device("bob").reaction = 300
  class.device("ann").reaction = 900
  class.gather()
  class
}

test "after a restart, a question waits for a far child who is still reconnecting" {
  with_server(each<List<Str>>([], ["--record", "lessons/year-3"]), () => {
    var class = class_with_far_bob()
    class.restart(rejoining: ["kim", "ann", "cat"])
    class.run_for(1000)
    expect not class.heard("kim").any(line => line.starts_with("LEFT"))
    n = class.ask(200)
    class.join("bob")
    class.run_for(5000)
    expect class.heard("kim") == [
      "RAISED {n} ann 900",
      "JOINED bob",
      "RAISED {n} bob 300",
      "RANKED {n} bob ann",
      "FLOOR {n} bob",
    ]

    class.expect_one_floor("FLOOR {n} bob")
  })
}

test "70 s after a restart, a question doesn't wait for a child who hasn't joined" {
  with_server(() => {
    var class = class_with_far_bob()
    class.restart(rejoining: ["kim", "ann", "cat"])
    class.run_for(70_000)
    n = class.ask(1100)
    expect class.heard("kim").last() == "FLOOR {n} ann"
  })
}
