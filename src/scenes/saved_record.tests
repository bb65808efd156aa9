// What --record keeps, and the folders that it refuses.
import tasks
import server/scenarios { checkpoint, close, kill, power_loss, send_sigterm, wait }
import ../main { class_setting, outwait_absentees, with_record, with_server }
import ../scripted {
  ask, expect_remarks, give_ann_the_floor, make_remarks, react, receive, record_id, rejoin, restart,
  send, sign_in, turns_on_roll, whole_recap,
}

with scenarios

// Ann wins a question, and Bob hears her two lines. Returns the record's id and its entries.
fn hear_two_lines() -> (Int, List<Text>) {
  n = give_ann_the_floor()
  r = record_id()
  answers: List<Text> = ["ANSWER {n} ann Is it", "ANSWER {n} ann 56?"]
  _ = send("ann", "SAY {n} Is it\nSAY {n} 56?\n")
  expect receive("bob") == answers
  (r, ["QUESTION {n} What is 7 x 8?"] + answers)
}

// Ann takes 300 ms, and Bob 330.
fn expect_winner(winner: Str) {
  outwait_absentees()
  rejoin(["ann", "bob"])
  n = ask("And 8 x 8?")
  _ = react("ann", n, 300)
  expect react("bob", n, 330).last() == "FLOOR {n} {winner}"
  _ = receive("kim")
}

test "with --record, the id, the entries and the turns outlast a restart" {
  with_record(() => {
    (r, entries) = hear_two_lines()
    match each("kill", "power cut", "shutdown") {
      "kill" => kill()
      "power cut" => power_loss()
      else => send_sigterm()
    }

    restart()
    expect turns_on_roll() == ["ann 1", "bob 0", "cat 0"]
    expect send("kim", "RECAP 0\n") == whole_recap(r, entries)
    expect_winner("bob")
    [total, entry, _] = send("kim", "RECAP 3\n") else panic("not one entry")
    expect total == "RECORD {r} 4" and entry.starts_with("ENTRY 4 QUESTION ")
  })
}

test "without --record, nothing is written, and each start begins a new record" {
  with_server(() => {
    (r, _) = hear_two_lines()
    kill()
    restart()
    expect record_id() != r and send("kim", "RECAP 0\n") == whole_recap(record_id(), [])
    expect_winner("ann")
    expect scenarios.count_writes_containing("Is it") == 0
  })
}

test "a pupil who is taken off the class list keeps their entries and their count" {
  with_record(() => {
    (r, entries) = hear_two_lines()
    restart(settings: [class_setting(["kim", "bob", "dan"])])
    expect turns_on_roll() == ["bob 0", "dan 0"]
    _ = sign_in("dan")
    expect send("dan", "RECAP 0\n") == whole_recap(r, entries)
    expect send("kim", "TELL Hi\n").last() == "TEACHER Hi"  // A save without Ann.

    restart(["kim"], [class_setting(["kim", "ann", "bob"])])
    expect turns_on_roll() == ["ann 1", "bob 0"]
  })
}

test "dropping old entries changes no number and no count, even across a restart" {
  with_record(() => {
    (r, _) = hear_two_lines()
    for name in ["ann", "bob"] { close(name) }
    wait(1s)
    _ = receive("kim")
    make_remarks(4, 10_205)
    power_loss()
    restart(["kim"])
    expect_remarks(r, total: 10_205, after: 0, first: 206, last: 225)
    expect_remarks(r, total: 10_205, after: 10_190, first: 10_191, last: 10_205)
    expect turns_on_roll() == ["ann 1", "bob 0", "cat 0"]
  })
}

test "if a save fails, nobody gets the entry, and the relay exits" {
  with_record(() => {
    n = give_ann_the_floor()
    r = record_id()
    since = checkpoint()
    scenarios.set_disk_fault(each(scenarios.DiskFault.full, :error, :error_after(1)))
    expect send("ann", "SAY {n} 56\nRECAP 0\n") == []
    for name in ["kim", "bob"] { expect receive(name) == [] }
    expect since.exit_codes() == [1] and since.was_logged("can't save the record")

    scenarios.set_disk_fault(:ok)
    restart()
    entries: List<Text> = ["QUESTION {n} What is 7 x 8?", "ANSWER {n} ann 56"]
    expect [(whole_recap(r, entries), "ann 1"), (whole_recap(r, entries[..1]), "ann 0")].has(
      (send("kim", "RECAP 0\n"), turns_on_roll()[0])
    )
  })
}

test "whatever fails, all that anyone heard is kept, and a turn counts if its words are" {
  with_record(() => {
    n = give_ann_the_floor()
    r = record_id()
    question = "QUESTION {n} What is 7 x 8?"
    heard = simulate(() => {
      names = ["ann", "bob", "kim"]
      requests = ["SAY {n} Is it\nSAY {n} 56?\n", "RECAP 0\n", "TELL Go on\n"]
      firsts = tasks.map_index(3, i => send(names[i], requests[i]))
      List.filled_by(3, i => firsts[i] + receive(names[i]))
    })

    power_loss()
    restart()
    recap = send("kim", "RECAP 0\n")
    entries = recap[1..recap.size - 1].map(line => copy line["ENTRY 1 ".size..])
    expect recap == whole_recap(r, entries) and entries[0] == question
    for lines in heard {
      expect lines.filter(line => line.starts_with("ENTRY")).all(line => recap.has(line))
      live = lines.filter(line => line.starts_with("ANSWER") or line.starts_with("TEACHER"))
      expect entries[1..].first_items(live.size) == live
    }

    turns = if entries.has("ANSWER {n} ann Is it") { 1 } else { 0 }
    expect turns_on_roll() == ["ann {turns}", "bob 0", "cat 0"]
  })
}

// Starts another relay, which has to say why it can't use the folder.
fn expect_refusal(folder: Str, why: Str) {
  result = scenarios.run_command("--listen 127.0.0.1:8091 --teacher kim --record {folder}")
  expect result.exit_code == 1 and result.stdout == "" and result.stderr.contains(why)
}

test "a relay won't start on a folder that's in use, or on a file" {
  with_record(() => {
    (r, entries) = hear_two_lines()
    expect_refusal("lessons/year-3", why: "another relay is using it")
    scenarios.write_file("notes", "Buy chalk")
    expect_refusal("notes", why: "notes")
    expect scenarios.read_file("notes") == "Buy chalk"

    expect send("bob", "RECAP 0\n") == whole_recap(r, entries)
    expect send("kim", "TELL Yes\n").last() == "TEACHER Yes"
  })
}

test "a relay won't start if even the last words are damaged, and leaves them be" {
  with_record(() => {
    _ = hear_two_lines()
    kill()
    path = "lessons/year-3/head"
    damaged = (scenarios.read_file_bytes(path) else panic("no head")).replace("56?", "54?")
    scenarios.write_file(path, damaged)
    expect_refusal("lessons/year-3", why: "damaged")
    expect scenarios.read_file_bytes(path) == damaged
  })
}
