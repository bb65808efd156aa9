test "someone who reads nothing is cut off, and nobody else is" {
  var outboxes = Outboxes(), tx = Tx.for_test()
  record = Record(7)
  ann = outboxes.open(edit tx, "ann")
  bob = outboxes.open(edit tx, "bob")
  notice = Notice.welcome("a".repeat(1009), :pupil)
  expect notice.line().size == 1024

  for _ in 0..300 { outboxes.post(edit tx, "ann", notice, record) }

  expected = notice.line().repeat(256) + "BYE too_far_behind\n"
  expect outboxes.take_output(ann, record) == Output { text: expected, is_last: true }
  expect not outboxes.has_output(bob, record)
}

// Posts this many entries of 1 KB each.
fn Outboxes.lecture(edit self, edit record: Record, count: Size) {
  var tx = Tx.for_test()
  notice = Notice.remark("a".repeat(1015))
  for _ in 0..count {
    record.note(notice)
    @post_to_everyone(edit tx, notice, record)
  }
}

fn Outboxes.keep_pace(edit self, edit record: Record, count: Size) {
  for _ in 0..count {
    @lecture(edit record, 1)
    record.mark_saved(1)
  }
}

test "what the disk held back is excused until the home has caught up, and no longer" {
  var outboxes = Outboxes(), record = Record.resume(7, 0, []), tx = Tx.for_test()
  ann = outboxes.open(edit tx, "ann")
  outboxes.lecture(edit record, 300)
  expect not outboxes.has_output(ann, record)
  record.mark_saved(300)
  expect outboxes.take_output(ann, record).text.size == 300 << 10

  // This comes while her link is still busy with all that.
  outboxes.keep_pace(edit record, 300)
  expect not outboxes.take_output(ann, record).is_last

  outboxes.keep_pace(edit record, 1)
  _ = outboxes.take_output(ann, record)
  outboxes.keep_pace(edit record, 258)
  expect outboxes.take_output(ann, record).text.ends_with("\nBYE too_far_behind\n")
}

test "a goodbye comes after the lines that are waiting for the disk" {
  var outboxes = Outboxes(), record = Record.resume(7, 0, []), tx = Tx.for_test()
  ann = outboxes.open(edit tx, "ann")
  outboxes.lecture(edit record, 1)
  outboxes.post(edit tx, "ann", :ping(Moment.epoch()), record)
  outboxes.hang_up(edit tx, ann, :bad_line, record)
  expect outboxes.take_output(ann, record) == Output { text: "PING 0\n", is_last: false }
  expect not outboxes.has_output(ann, record)

  record.mark_saved(1)
  text = "TEACHER {"a".repeat(1015)}\nBYE bad_line\n"
  expect outboxes.take_output(ann, record) == Output { text, is_last: true }
}
