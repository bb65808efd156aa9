fn at(time: Duration) -> Moment { Moment.epoch() + time }

// The stamp that a clock with this error makes at `time`, on a line that takes `up` to arrive.
fn stamp(time: Duration, up: Duration, error: Duration) -> Stamp {
  Stamp { home: at(time + error), arrived: at(time + up) }
}

fn Link.ping(edit self, sent: Duration, down: Duration, up: Duration, error: Duration) {
  @record_round_trip(at(sent), stamp(sent + down, up, error))
}

// Times a question that was asked a few seconds before `from` arrived.
fn Link.time(edit self, from: Stamp, to: Stamp) -> Duration {
  asked = from.arrived - 3s
  @record_sighting(asked, sent: asked, from)
  @record_stamp(to)
  @elapsed(from, to)
}

expect Link().estimate() is none

test "a stalled ping doesn't spoil the estimate" {
  var link = Link()
  link.ping(0s, 400ms, 400ms, -1h)
  link.ping(1s, 400ms, 400ms, -1h)
  link.ping(2s, 3s, 400ms, -1h)
  expect link.estimate() == Estimate { delay: 400ms, clock_error: -1h }
  expect link.time_to_send(at(10s - 1h)) == at(9600ms)
}

test "the estimate follows a link that slows down" {
  var link = Link()
  for second in 0..8 { link.ping(second * 1s, 20ms, 20ms, 5s) }
  for second in 8..16 { link.ping(second * 1s, 700ms, 700ms, 5s) }
  expect link.estimate() == Estimate { delay: 700ms, clock_error: 5s }
  expect link.time_to_send(at(25s)) == at(19_300ms)
}

test "when pongs for old pings expire, the estimate makes do with earlier samples" {
  var link = Link()
  link.ping(100s, 10ms, 10ms, 0s)
  for _ in 0..8 { link.ping(0s, 101s, 10ms, 0s) }
  link.ping(102s, 900ms, 100ms, 0s)
  expect link.estimate() == Estimate { delay: 500ms, clock_error: 0s }
}

test "the estimate follows a drifting clock, which hasn't jumped" {
  var link = Link()
  for second in 0..=3600 { link.ping(second * 1s, 1ms, 1ms, second * 500us) }
  expect link.conduct is not :jumped
  expect link.estimate() is some(estimate) and (estimate.clock_error - 1800ms).abs() < 2ms
}

test "a clock that drifted while its home was away is still believed" {
  drift = each(360ms, -360ms)
  var link = Link()
  link.ping(0s, 10ms, 10ms, 0s)
  link.ping(1h, 10ms, 10ms, drift)
  expect link.conduct is not :jumped
  expect link.estimate() == Estimate { delay: 10ms, clock_error: drift }
  expect link.time(stamp(1h + 1s, 10ms, drift), stamp(1h + 1300ms, 2s, drift)) == 300ms
}

test "the clock's error is known to within half of the last round trip" (
  trips: List<(u16, u16)>,
  error_ms: i32,
) {
  var link = Link(), now = 0s
  error = Int(error_ms) * 1ms
  for (down_ms, up_ms) in trips {
    (down, up) = (Int(down_ms) * 1ms, Int(up_ms) * 1ms)
    link.ping(now, down, up, error)
    now += down + up
    expect link.estimate() is some(found) and (found.clock_error - error).abs() <= (down + up) / 2
  }
}

test "a clock that is reset while the child thinks doesn't change the reaction" {
  var link = Link()
  link.ping(0s, 300ms, 300ms, 0s)
  expect link.time(stamp(1s, 300ms, 0s), stamp(1500ms, 300ms, each(1h, -1h))) == 500ms
}

test "a jump is noticed if it's a little larger than the round trip" {
  jump = each(50ms, -50ms)
  var link = Link()
  for second in 0..8 { link.ping(second * 1s, 10ms, 10ms, 0s) }
  expect link.conduct is not :jumped
  link.ping(8s, 10ms, 10ms, jump)
  expect link.conduct is :jumped
}

test "a stopped clock doesn't make for an instant reaction" {
  var link = Link()
  delay = each(10ms, 1500ms)
  for second in 0..30 { link.ping(second * 1s, delay, delay, -(second * 1s + delay)) }
  expect link.time(stamp(31s, delay, -31s), stamp(31_400ms, delay, -31_400ms)) == 400ms
}

test "a clock that lost time within a minute is believed again only after 10 s" {
  var link = Link()
  link.ping(5s, 300ms, 300ms, 0s)
  link.ping(60s, 300ms, 300ms, -50s)
  (seen, reaction) = each((70_299ms, 2200ms), (70_300ms, 500ms))
  expect link.time(stamp(seen, 300ms, -50s), stamp(seen + 500ms, 2s, -50s)) == reaction
}

test "a clock is believed again once it has run steadily" {
  var link = Link()
  link.ping(0s, 300ms, 300ms, 0s)
  if each(true, false) {
    link.record_sighting(at(0s), at(0s), stamp(300ms, 300ms, 0s))
  }

  for second in 1..12 { link.ping(second * 1s, 300ms, 300ms, 1h) }
  expect link.estimate() == Estimate { delay: 300ms, clock_error: 1h }
  expect link.time(stamp(12s, 300ms, 1h), stamp(12_500ms, 2s, 1h)) == 500ms
}

type Stall = Int where 0 <= it <= 45_000  // In milliseconds.

// The pongs that a stall releases say little, and mustn't push out the ones that said more.
test "a jump of more than the round trip is noticed, even if it's hidden in a stall" (
  stall_ms: Stall,
  is_forward: Bool,
  is_stall_upward: Bool,
) {
  (stall, jump) = (stall_ms * 1ms, if is_forward { 1s } else { -1s })
  var link = Link()
  for beat in -40..0 { link.ping(beat * 250ms, 300ms, 300ms, 0s) }
  for beat in 0..=stall_ms / 250 + 1 {
    sent = beat * 250ms
    slow = 300ms + max(stall - sent, 0s)
    (down, up) = if is_stall_upward { (300ms, slow) } else { (slow, 300ms) }
    link.ping(sent, down, up, jump)
  }

  expect link.conduct is :jumped
}

test "a clock that loses time after a SEEN is noticed, even if no ping had been answered" {
  var link = Link()
  seen = stamp(300ms, 300ms, 0s)
  link.record_sighting(at(0s), at(0s), seen)
  link.ping(11s, 300ms, 300ms, -10s)
  expect link.elapsed(seen, stamp(14_300ms, 300ms, -10s)) == 14s
}

test "few samples are kept, whichever pings a home says that it's answering" (pings: List<u8>) {
  var link = Link()
  for _ in 0..20 {
    for second in pings {
      link.record_round_trip(at(Int(second) * 1s), stamp(5m, 0s, 0s))
      expect link.history.merged.size + link.history.recent.size <= 15
    }
  }
}
