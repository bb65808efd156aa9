// What the relay knows about one home's delay and clock.
//
// A home stamps each ping some time after it was sent, and before the reply arrives. So each round
// trip puts bounds on the clock's error, which hold however lopsided or jittery the link is.

// The estimates come from this many of the latest samples.
const recent_count = 8

// On a slow link, dozens of pongs can arrive before the one that shows a jump. So the earlier
// samples are kept too, merged into one for each period of this length.
const merge_period = 10s

// An older sample says little about the link as it is now.
const max_sample_age = 1m

// How far a clock may stray outside its bounds without having jumped. On top of this, it may drift
// by a millisecond in each second, which adds up while a home is away.
const clock_slack = 20ms
const time_per_drift = 1000

// A clock that loses time may have stopped, which would make any hand look instant. So it has to
// run steadily for this long before it's believed again.
const probation = 10s

// A reading of the home's clock, and the relay's time when it arrived.
pub data Stamp { home: Moment, arrived: Moment }

// The home's clock is ahead of the relay's by at least `low` and at most `high`.
data Bounds { low: Duration, high: Duration }

// The bounds from one or more round trips, and when the first began.
data Sample { low: Duration, high: Duration, sent: Moment }

fn Sample.slack(self, now: Moment) -> Duration {
  clock_slack + max(now - @sent, 0s) / time_per_drift
}

fn Sample.of(sent: Moment, stamp: Stamp) -> Sample {
  Sample { low: stamp.home - stamp.arrived, high: stamp.home - sent, sent }
}

fn Sample.is_outrun_by(self, stamp: Stamp) -> Bool {
  stamp.home - stamp.arrived > @high + @slack(stamp.arrived)
}

fn Sample.is_undercut_by(self, later: Sample, now: Moment) -> Bool {
  later.high + @slack(now) < @low
}

fn Sample.merge(edit self, later: Sample) {
  @low = max(@low, later.low)
  @high = min(@high, later.high)
}

pub data Estimate {
  delay: Duration,        // One way, taken as half of the median round trip.
  clock_error: Duration,  // Positive if the home's clock is ahead.
}

pub type Link {
  samples: List<Sample> = [],
  sighting: Sample? = none,  // From the asking of a question to its SEEN. A jump clears it.
  latest_reading: Moment? = none,
  jumped_at: Moment? = none,
  lost_time_at: Moment? = none,
}

pub fn Link.new() -> Link {
  claim every error: Duration { result.is_steady(error) }

  Link {}
}

// Everything so far fits a clock that has always been ahead by `error`.
pub spec fn Link.is_steady(self, error: Duration) -> Bool {
  @jumped_at is none
    and @lost_time_at is none
    and (if @sighting is some(sighting) { sighting.low <= error <= sighting.high })
    and every sample in @samples { sample.low <= error <= sample.high }
}

// A clock that is ahead by `error` could have made this stamp next.
pub spec fn Link.could_stamp(self, stamp: Stamp, error: Duration) -> Bool {
  stamp.home - stamp.arrived <= error and stamp.home >= (@latest_reading else stamp.home)
}

// The home's clock has been seen to run for this long since it read `start`.
pub spec fn Link.has_run_for(self, span: Duration, start: Moment) -> Bool {
  @latest_reading is some(latest) and latest - start >= span
}

pub fn Link.record_stamp(edit self, stamp: Stamp) {
  // No delay can make a steady clock look as if it had jumped.
  claim every error: Duration {
    if (old self).is_steady(error) and (old self).could_stamp(stamp, error) { @is_steady(error) }
  }

  ran_backward = @latest_reading is some(latest) and stamp.home < latest
  ran_ahead = @samples.any(sample => sample.is_outrun_by(stamp))
    or (@sighting is some(sighting) and sighting.is_outrun_by(stamp))
  if ran_backward or ran_ahead { @record_jump(stamp.arrived) }
  @latest_reading = stamp.home
}

pub fn Link.record_round_trip(edit self, sent: Moment, stamp: Stamp) {
  claim every error: Duration {
    if (old self).is_steady(error) and (old self).could_stamp(stamp, error) {
      if error <= stamp.home - sent { @is_steady(error) }
    }
  }

  @record_stamp(stamp)
  latest = Sample.of(sent, stamp)
  @notice_lost_time(latest, stamp.arrived)
  if @sighting is some(sighting) and sighting.is_undercut_by(latest, stamp.arrived) {
    @record_jump(stamp.arrived)
  }

  @samples.retain(sample => sent - sample.sent <= max_sample_age)
  @samples.push(latest)

  // This one is no longer among the recent samples.
  at = @samples.size - recent_count - 1
  if at > 0 and @samples[at].sent < @samples[at - 1].sent + merge_period {
    retired = @samples.remove(at)
    @samples[at - 1].merge(retired)
  }
}

// A question can't appear before it's asked. That bounds the clock's error even if no ping has been
// answered yet, but too loosely to be of use for an estimate. Nor can it appear before it's first
// `sent` to this home, which may show that the clock had already lost time by then.
pub fn Link.record_sighting(edit self, asked: Moment, sent: Moment, stamp: Stamp) {
  claim every error: Duration {
    if (old self).is_steady(error) and (old self).could_stamp(stamp, error) {
      if error <= stamp.home - max(asked, sent) { @is_steady(error) }
    }
  }

  @record_stamp(stamp)
  @notice_lost_time(Sample.of(sent, stamp), stamp.arrived)
  @sighting = Sample.of(asked, stamp)
}

fn Link.notice_lost_time(edit self, latest: Sample, now: Moment) {
  earlier = @samples.last_where(sample => sample.is_undercut_by(latest, now)) else return
  @record_jump(now)

  // A clock may well pause while its device is away and asleep, so then it just starts afresh.
  if now - earlier.sent < max_sample_age { @lost_time_at = now }
}

fn Link.record_jump(edit self, now: Moment) {
  @samples.clear()
  @sighting = none
  @jumped_at = now
}

// The time that passed at home from its latest sighting to a later stamp that has been recorded.
// The home's own clock measures it best, since its error cancels out and the link plays no part. If
// that clock has jumped since the sighting, or may have stopped, the stamps' arrivals are used.
pub fn Link.elapsed(self, from: Stamp, to: Stamp) -> Duration {
  claim every error: Duration {
    if @is_steady(error) { result == to.home - from.home }
  }

  claim result == to.home - from.home or result == to.arrived - from.arrived

  has_jumped_since = @jumped_at is not none and @sighting is none
  is_on_probation = @lost_time_at is some(lost_time_at) and from.arrived < lost_time_at + probation
  if has_jumped_since or is_on_probation { to.arrived - from.arrived } else { to.home - from.home }
}

fn Link.recent_samples(self) -> [Sample] { @samples.last_items(recent_count) }

fn Link.error_bounds(self) -> Bounds? {
  Bounds {
    low: (try @recent_samples().max_by(sample => sample.low)).low,
    high: (try @recent_samples().min_by(sample => sample.high)).high,
  }
}

// When to send a line so that, at the link's best recent speed, it gets there as the home's clock
// reads `home`. This and `estimate` are none until a ping has been answered.
pub fn Link.time_to_send(self, home: Moment) -> Moment? { home - (try @error_bounds()).high }

pub fn Link.estimate(self) -> Estimate? {
  bounds = try @error_bounds()
  round_trips = @recent_samples().map(sample => sample.high - sample.low).sorted()
  Estimate {
    delay: round_trips[round_trips.size / 2] / 2,
    clock_error: bounds.low + (bounds.high - bounds.low) / 2,
  }
}
