test "someone who reads nothing is cut off, and nobody else is" {
  var outboxes = Outboxes(), tx = Tx.for_test()
  record = Record(7)
  ann = outboxes.open(edit tx, "ann")
  bob = outboxes.open(edit tx, "bob")
  notice = Notice.welcome("a".repeat(1009), :pupil)
  expect notice.line().size == 1024

  for _ in 0..300 { outboxes.post(edit tx, "ann", notice, record) }

  expected = notice.line().repeat(256) + "BYE too_far_behind\n"
  expect outboxes.take_output(ann, record) == Output { text: expected, is_last: true }
  expect not outboxes.has_output(bob, record)
}
