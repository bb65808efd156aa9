// These tests call the relay as the connections' tasks do, in orders that a scene can't force.
import ./round { Rules, usual_rules }

with Shared = new(Lesson("kim", ["kim", "ann"], usual_rules, Clock.now()), Record(7))

// The lines that are waiting for a connection, apart from pings.
fn lines_for(session: Session) -> List<Text> {
  output = take_output(session)
  output.text.lines().filter(line => not line.starts_with("PING ")).map(line => copy line)
}

test "a request from a connection that has been replaced is ignored" {
  replaced = join("kim")
  current = join("kim")
  handle(replaced, :ask("What is 7 x 8?"))
  refuse(replaced, :bad_line)
  recap(replaced, 0)
  handle(current, :ask("And 8 x 8?"))
  expect lines_for(current) == ["WELCOME kim teacher", "QUESTION 1 And 8 x 8?"]
  expect lines_for(replaced) == ["BYE replaced"]
}

test "a pupil is still here when their replaced connection ends" {
  teacher = join("kim")
  replaced = join("ann")
  current = join("ann")
  hang_up(replaced, :bad_line)
  leave(replaced)
  handle(teacher, :roll)
  expect lines_for(teacher)[1..] == ["JOINED ann", "JOINED ann", "PUPIL ann here 0 - -", "END"]
  expect lines_for(current) == ["WELCOME ann pupil"]
}

// In kilobytes.
type Backlog = Int where 0 <= it <= 300

// An event is handled within the memory limit of the connection that it came from.
test "no event needs much memory, however far behind the others are" (backlog: Backlog) {
  others: List<Name> = List.filled_by(20, i => Name("pupil{i}"))
  rules = Rules { ..usual_rules, waiting_limit: 0s, shortest_reaction: 0s }
  with Shared = new(Lesson("kim", others + ["ann"], rules, Clock.now()), Record(7)) {
    for name in others { _ = join(name) }
    lecturer = join("kim")
    for _ in 0..backlog { handle(lecturer, :tell("a".repeat(1000))) }

    tasks.isolated(limits: tasks.Limits { memory: 512 << 10 }, () => {
      (kim, ann) = (join("kim"), join("ann"))
      handle(kim, :ask("Why?"))
      home = Moment.epoch()
      for request in [Request.seen(1, home), :hand(1, home), :say(1, "Because.")] {
        handle(ann, request)
      }

      for request in [Request.tell("Yes."), :roll, :next, :close] { handle(kim, request) }
      leave(ann)
      expect lines_for(kim).has("ANSWER 1 ann Because.")
    })
  }
}

test "recaps count toward how far a connection may fall behind, and none is cut short" {
  (kim, ann) = (join("kim"), join("ann"))
  for _ in 0..20 { handle(kim, :tell("a".repeat(1000))) }
  _ = take_output(ann)
  for _ in 0..13 { recap(ann, 0) }
  lines = lines_for(ann)
  expect lines.size == 12 * 22 + 1 and lines.last_items(2) == ["END", "BYE too_far_behind"]
  expect not take_output(kim).is_last
}

test "the teacher waits for the disk only while it's 200 entries behind" {
  with Shared =
      new(Lesson("kim", ["kim", "ann"], usual_rules, Clock.now()), Record.resume(7, 0, [])) {
    kim = join("kim")
    for _ in 0..199 { handle(kim, :tell("Hello")) }
    expect tasks.within(1s, () => wait_for_disk(kim)) is :whole(_)
    handle(kim, :tell("Hello"))
    expect tasks.within(1s, () => wait_for_disk(kim)) is :cut_short(_)

    // The wait also ends if her connection is replaced.
    is_replaced = each(true, false)
    (wait, _) = tasks.all(
      () => tasks.within(1s, () => wait_for_disk(kim)),
      () => {
        _ = tasks.sleep(500ms)
        if is_replaced { _ = join("kim") } else { mark_saved(1) }
      },
    )

    expect wait is :whole(_)
  }
}
