// What waits for a disk that's slow, and what doesn't.
import server/scenarios { checkpoint, send_sigterm, wait }
import ../main { with_record }
import ../scripted {
  exchange, gather_and_ask, give_ann_the_floor, ping_times, react, receive, record_id, restart,
  send, sign_in, whole_recap,
}

with scenarios

fn stall_disk() { scenarios.set_disk_fault(:stalled("lessons/year-3")) }

fn free_disk() { scenarios.set_disk_fault(:ok) }

test "an entry waits for the disk, live or in a recap, and so does all that's behind it" {
  with_record(() => {
    n = give_ann_the_floor()
    r = record_id()
    (question, answer) = ("QUESTION {n} What is 7 x 8?", "ANSWER {n} ann 56")
    stall_disk()
    expect send("ann", "SAY {n} 56\nSAY\n") + send("kim", "NEXT\n") + receive("bob") == []

    // The question itself was saved, so someone who joins needn't wait for it.
    expect sign_in("cat") == ["WELCOME cat pupil", question, "FLOOR {n} bob"]
    expect send("cat", "RECAP 0\n") == []

    free_disk()
    expect receive("ann") == [answer, "ERR bad_line", "FREE {n}", "FLOOR {n} bob"]
    expect receive("kim") == [answer, "FREE {n}", "RANKED {n} bob", "FLOOR {n} bob", "JOINED cat"]
    expect receive("cat") == whole_recap(r, [question, answer])
  })
}

test "someone who joins doesn't see a question before the rest of the class" {
  with_record(() => {
    for name in ["kim", "ann"] { _ = sign_in(name) }
    stall_disk()
    _ = send("kim", "ASK Why?\n")
    expect sign_in("bob") == ["WELCOME bob pupil"]
    wait(5s)
    expect receive("ann") + receive("bob") == []

    free_disk()
    [question] = receive("ann") else panic("not one line")
    expect question.starts_with("QUESTION") and receive("bob") == [question]
  })
}

test "pings go on while the disk stalls, so nobody seems to have gone silent" {
  with_record(() => {
    n = give_ann_the_floor()
    stall_disk()
    _ = send("ann", "SAY {n} 56\n")
    for _ in 0..70 {
      wait(1s)
      for name in ["ann", "bob"] {
        sent = ping_times(exchange(name, "")).last() else panic("no ping")
        expect send(name, "PONG {sent} {sent}\n") == []
      }
    }

    free_disk()
    for name in ["kim", "ann", "bob"] { expect receive(name) == ["ANSWER {n} ann 56"] }
  })
}

test "hands are taken while the disk stalls, and what it held back cuts nobody off" {
  with_record(() => {
    n = gather_and_ask(["ann", "bob", "cat"])
    _ = react("ann", n, 300)
    wait(3s)
    for name in ["kim", "ann", "bob", "cat"] { expect receive(name).last() == "FLOOR {n} ann" }

    // Together, these are more than a connection may fall behind.
    stall_disk()
    words = "a".repeat(1000)
    expect send("kim", "TELL {words}\n".repeat(190)) == []
    expect send("ann", "SAY {n} {words}\n".repeat(100)) == []

    // The teacher's request waits for the disk, and the hands don't.
    expect send("kim", "NEXT\n") == []
    expect react("cat", n, 4000) + react("bob", n, 3900) == []
    wait(10s)

    free_disk()
    wait(1s)
    speech = List.filled(190, "TEACHER {words}") + List.filled(100, "ANSWER {n} ann {words}")
    expect receive("ann") == speech + ["FREE {n}", "FLOOR {n} bob"]
    expect receive("kim")
      == speech + [
        "RAISED {n} cat 4000",
        "RAISED {n} bob 3900",
        "FREE {n}",
        "RANKED {n} bob cat",
        "FLOOR {n} bob",
      ]
  })
}

test "a shutdown saves what was still waiting for the disk" {
  with_record(() => {
    _ = sign_in("kim")
    r = record_id()
    since = checkpoint()
    scenarios.set_disk_fault(:slow(500ms))
    expect send("kim", "TELL One\n") + send("kim", "TELL Two\n") == []
    send_sigterm()
    expect since.exit_codes() == [0]

    scenarios.set_disk_fault(:ok)
    restart(["kim"])
    expect send("kim", "RECAP 0\n") == whole_recap(r, ["TEACHER One", "TEACHER Two"])
  })
}

test "a shutdown gives up on a disk that doesn't answer" {
  with_record(() => {
    _ = sign_in("kim")
    since = checkpoint()
    stall_disk()
    _ = send("kim", "TELL One\n")
    send_sigterm()
    expect since.exit_codes() == [1] and since.was_logged("can't save the record")
    expect receive("kim") == ["BYE stopping"]
  })
}
