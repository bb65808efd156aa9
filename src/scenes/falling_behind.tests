// Homes that don't read what they're sent.
import server/scenarios { wait, write_bytes }
import ../main { with_server }
import ../scripted { Backlog, gather, gather_and_ask, lecture, receive, send, sign_in_deaf }

with scenarios

test "a hand counts while its home's link is too full to take any more" {
  with_server(() => {
    bob = sign_in_deaf("bob")
    n = gather_and_ask(["ann", "cat"])
    _ = send("ann", "SEEN {n} 0\nHAND {n} 200\n")
    wait(3s)
    lecture(100, listeners: ["ann", "cat"])

    _ = send("kim", "NEXT\n")
    expect Net.write(bob, "SEEN {n} 0\nHAND {n} 2000\n") is :sent
    _ = send("cat", "SEEN {n} 0\nHAND {n} 3000\n")
    wait(3s)
    expect receive("kim").last() == "FLOOR {n} bob"
  })
}

test "all that a home sends counts at once, however far behind it is" (backlogs: [Backlog; 4]) {
  with_server(() => {
    ann = sign_in_deaf("ann")
    n = gather_and_ask([])
    wait(200ms)
    steps: List<(Str, List<Text>)> = [
      ("SEEN {n} 0\nHAND {n} 200\n", ["RAISED {n} ann 200", "RANKED {n} ann", "FLOOR {n} ann"]),
      ("SAY {n} Is it\nSAY {n} fifty", ["ANSWER {n} ann Is it"]),
      ("-six?\nROLL\n", ["ANSWER {n} ann fifty-six?"]),
      ("SAY {n} Yes.\nSAY {n} 56.\n", ["ANSWER {n} ann Yes.", "ANSWER {n} ann 56."]),
    ]

    var unread = 0
    for i, backlog in backlogs.sorted() {
      (lines, heard) = steps[i]
      expect Net.write(ann, lines) is :sent
      expect receive("kim") == heard
      lecture(backlog - replace(edit unread, backlog), listeners: [])
    }

    Net.close(ann)
    expect receive("kim") == ["LEFT ann"]
  })
}

test "a home that falls too far behind is told so, and disconnected" {
  with_server(() => {
    gather(["ann"])
    lecture(400, listeners: [])
    reply = write_bytes("ann", "", 10ms)
    expect reply.bytes().ends_with("\nBYE too_far_behind\n") and reply.is_closed()
    expect receive("kim") == ["LEFT ann"]
  })
}
