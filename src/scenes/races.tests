// Who wins the floor, and how long the class waits for it.
import tasks
import server/scenarios { wait }
import ../main { with_server }
import ../scripted { ask, gather_and_ask, receive, send, sign_in }

with scenarios

test "of hands that arrive together, only the quickest gets the floor" {
  with_server(() => {
    pupils = ["ann", "bob", "cat"]
    reactions = [400, 200, 300]
    n = gather_and_ask(pupils)

    heard = simulate(only: [], () => {
      tasks.map_index(3, i => send(pupils[i], "SEEN {n} 0\nHAND {n} {reactions[i]}\n"))
    })

    for i, name in pupils {
      expect heard[i] + receive(name) == ["RAISED {n} {name} {reactions[i]}", "FLOOR {n} bob"]
    }

    expect receive("kim")[3..] == ["RANKED {n} bob cat ann", "FLOOR {n} bob"]
  })
}

test "when everyone blurts at once, only the winner is heard" {
  with_server(() => {
    pupils = ["ann", "bob", "cat"]
    n = gather_and_ask(pupils)
    blurt = send("bob", "SEEN {n} 0\nHAND {n} 200\nSAY {n} too soon\n")
    expect blurt == ["RAISED {n} bob 200", "ERR not_your_turn"]
    for name in ["ann", "cat"] { _ = send(name, "SEEN {n} 0\nHAND {n} 300\n") }
    for name in ["kim", "ann", "bob"] { expect receive(name).last() == "FLOOR {n} bob" }

    heard = simulate(only: [], () => tasks.map(pupils, name => send(name, "SAY {n} I'm {name}\n")))

    answer = "ANSWER {n} bob I'm bob"
    expect receive("kim") == [answer]
    for i, name in pupils {
      refusals: List<Text> = if name == "bob" { [] } else { ["ERR not_your_turn"] }
      expect (heard[i] + receive(name)).sorted() == [answer] + refusals
    }
  })
}

test "the waiting limit ends the wait by itself" {
  with_server(() => {
    n = gather_and_ask(["ann", "bob"])
    expect send("ann", "SEEN {n} 0\nHAND {n} 200\n") == ["RAISED {n} ann 200"]
    wait(2700ms)
    expect receive("ann") == []
    wait(200ms)
    expect receive("ann") == ["FLOOR {n} ann"]
  })
}

test "--waiting-limit says how long a quiet home is waited for" {
  limit = each(1s, 8s)
  with_server(flags: ["--waiting-limit", "{limit}"], () => {
    n = gather_and_ask(["ann", "bob"])
    expect send("ann", "SEEN {n} 0\nHAND {n} 200\n") == ["RAISED {n} ann 200"]
    wait(limit - 300ms)
    expect receive("ann") == []
    wait(200ms)
    expect receive("ann") == ["FLOOR {n} ann"]
  })
}

// Ann has spoken before, and her hand is quicker than Bob's by `lead` milliseconds.
fn expect_close_call(flags: [Str], lead: Int, winner: Str) {
  with_server(flags, () => {
    n = gather_and_ask(["ann"])
    expect send("ann", "SEEN {n} 0\nHAND {n} 200\nSAY {n} 56\n").last() == "ANSWER {n} ann 56"

    _ = sign_in("bob")
    _ = receive("kim")
    next = ask("And 8 x 8?")
    expect next == n + 1
    wait(1s)
    _ = send("ann", "SEEN {next} 1000\nHAND {next} 1200\n")
    expect send("bob", "SEEN {next} 1000\nHAND {next} {1200 + lead}\n").last()
      == "FLOOR {next} {winner}"
  })
}

test "the margin is 50 ms unless it's set" {
  (lead, winner) = each((51, "ann"), (50, "bob"))
  expect_close_call([], lead, winner)
}

test "--margin says how close is too close to call" {
  (margin, winner) = each(("199ms", "ann"), ("200ms", "bob"))
  expect_close_call(["--margin", margin], lead: 200, winner)
}
