// Hands that are quicker than any child could react.
import server/scenarios { wait }
import ../main { with_server }
import ../scripted { ask, gather_and_ask, react, receive, reconnect, send }

with scenarios

test "149 ms is a false start, and 150 ms is a hand" {
  with_server(() => {
    n = gather_and_ask(["ann", "bob"])
    expect react("ann", n, 149, seen: 1000) == ["EARLY {n} ann 149"]
    expect receive("kim") == ["EARLY {n} ann 149"]
    expect receive("bob") == []

    _ = react("bob", n, 150, seen: 5000)
    expect receive("kim") == ["RAISED {n} bob 150", "RANKED {n} bob", "FLOOR {n} bob"]
    expect receive("ann") == ["FLOOR {n} bob"]

    expect send("kim", "NEXT\n") == ["FREE {n}"]
    wait(4s)
    expect receive("kim") == []
    for name in ["ann", "bob"] { expect receive(name) == ["FREE {n}"] }
  })
}

test "a false start ends the wait for its pupil" {
  with_server(() => {
    n = gather_and_ask(["ann", "bob"])
    _ = react("bob", n, 400)
    wait(1s)
    expect receive("kim") == ["RAISED {n} bob 400"]
    _ = react("ann", n, 0)
    expect receive("kim") == ["EARLY {n} ann 0", "RANKED {n} bob", "FLOOR {n} bob"]
  })
}

test "a false start uses up the hand for that question, and no other" {
  with_server(() => {
    n = gather_and_ask(["ann", "bob"])
    _ = react("ann", n, 20)
    expect reconnect("ann")
      == ["WELCOME ann pupil", "QUESTION {n} What is 7 x 8?", "EARLY {n} ann 20"]
    for ms in [20, 900] { expect react("ann", n, ms) == ["ERR already_raised"] }

    _ = receive("kim")
    next = ask("And 8 x 8?")
    _ = react("bob", next, 700, seen: 2000)
    _ = react("ann", next, 300, seen: 2000)
    expect receive("kim") == [
      "RAISED {next} bob 700",
      "RAISED {next} ann 300",
      "RANKED {next} ann bob",
      "FLOOR {next} ann",
    ]
  })
}

test "if everyone starts early, nothing is ranked" {
  with_server(() => {
    n = gather_and_ask(["ann", "bob"])
    _ = react("bob", n, 10)
    _ = react("ann", n, 30)
    wait(4s)
    early: List<Text> = ["EARLY {n} bob 10", "EARLY {n} ann 30"]
    expect receive("kim") == early
    expect reconnect("kim") == ["WELCOME kim teacher", "QUESTION {n} What is 7 x 8?"] + early
    expect send("kim", "ROLL\n")[..2] == ["PUPIL ann here 0 - -", "PUPIL bob here 0 - -"]
    expect send("kim", "CLOSE\n") == ["CLOSED {n}"]
  })
}

test "--shortest-reaction says what's a false start, and 0ms turns that off" {
  (shortest, notice, winner) = each(("0ms", "RAISED", "ann"), ("400ms", "EARLY", "bob"))
  with_server(flags: ["--shortest-reaction", shortest], () => {
    n = gather_and_ask(["ann", "bob"])
    expect react("ann", n, 0) == ["{notice} {n} ann 0"]
    expect react("bob", n, 400) == ["RAISED {n} bob 400", "FLOOR {n} {winner}"]
  })
}
