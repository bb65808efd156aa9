// What the relay knows about one home's delay and clock.
//
// A home stamps each ping some time after it was sent, and before the reply arrives. So each round
// trip puts bounds on the clock's error, which hold however lopsided or jittery the link is. A
// clock that breaks earlier bounds has jumped, and `Link.is_believed` says what follows from that.

// The estimates come from this many of the latest samples.
const recent_count = 8

// On a slow link, dozens of pongs can arrive before the one that shows a jump. So the earlier
// samples are kept too, merged into one for each period of this length.
const merge_period = 10s

// An older sample says little about the link as it is now.
const max_sample_age = 1m

// How far a clock may stray outside its bounds without having jumped. On top of this, it may drift
// by a millisecond in each second, which adds up while a home is away.
const clock_slack = 20ms
const time_per_drift = 1000

// A clock that loses time may have stopped, which would make any hand look instant. So it has to
// run steadily for this long before it's believed again.
const probation = 10s

// A clock may well pause while its device is away and asleep. So after this long with no pong, one
// that has lost time starts afresh, with no probation.
const long_absence = 1m

// A reading of the home's clock, and the relay's time when it arrived.
pub data Stamp { home: Moment, arrived: Moment }

// ## Samples

// The home's clock is ahead of the relay's by at least `low` and at most `high`, going by one or
// more round trips. The first of them began at `sent`.
data Sample { low: Duration, high: Duration, sent: Moment }

fn Sample.of(sent: Moment, stamp: Stamp) -> Sample {
  Sample { low: stamp.home - stamp.arrived, high: stamp.home - sent, sent }
}

spec fn Sample.allows(self, error: Duration) -> Bool { @low <= error <= @high }

fn Sample.slack(self, now: Moment) -> Duration {
  clock_slack + max(now - @sent, 0s) / time_per_drift
}

fn Sample.is_outrun_by(self, stamp: Stamp) -> Bool {
  stamp.home - stamp.arrived > @high + @slack(stamp.arrived)
}

fn Sample.is_undercut_by(self, later: Sample, now: Moment) -> Bool {
  later.high + @slack(now) < @low
}

fn Sample.merge(edit self, later: Sample) {
  @low = max(@low, later.low)
  @high = min(@high, later.high)
}

// The samples from pongs since the clock last jumped, oldest first.
type History { merged: List<Sample> = [], recent: List<Sample> = [] }

spec fn History.allows(self, error: Duration) -> Bool {
  (every sample in @merged { sample.allows(error) })
    and (every sample in @recent { sample.allows(error) })
}

// Returns the latest sample that passes the test.
fn History.find(self, test: fn(Sample) -> Bool) -> Sample? {
  @recent.last_where(test) else @merged.last_where(test)
}

fn History.add(edit self, latest: Sample) {
  claim every error: Duration {
    if (old self).allows(error) and latest.allows(error) { @allows(error) }
  }

  @recent.push(latest)
  @forget_old(as_of: latest.sent)
  if @recent.size > recent_count { @retire_oldest() }
}

fn History.forget_old(edit self, as_of: Moment) {
  @merged.retain(sample => as_of - sample.sent <= max_sample_age)
  @recent.retain(sample => as_of - sample.sent <= max_sample_age)

  // Pongs for old pings expire out of turn, and then the estimates make do with earlier samples.
  while @recent.size < recent_count and @merged.pop() is some(sample) { @recent.insert(0, sample) }
}

fn History.retire_oldest(edit self) {
  oldest = @recent.remove(0)
  if edit @merged.last() is some(period) and oldest.sent < period.sent + merge_period {
    period.merge(oldest)
  } else {
    @merged.push(oldest)
  }
}

fn History.recent_bounds(self) -> Sample? {
  var bounds = try @recent.first()
  for sample in @recent { bounds.merge(sample) }
  bounds
}

// ## Whether a clock is believed

// What a clock has done since the home's latest SEEN.
type Conduct =
  | nothing_seen
  | steady(sighting: Sample)  // It has kept to the bounds from that question's asking and its SEEN.
  | jumped

pub type Link {
  // Each change to the relay copies every pupil's link, so the copies share this.
  history: Frozen<History> = Frozen.of(History {}),
  latest_reading: Moment? = none,
  conduct: Conduct = :nothing_seen,
  probation_ends: Moment? = none,
}

pub fn Link.new() -> Link {
  claim every error: Duration { result.is_steady(error) }

  Link {}
}

// The clock is believed from its latest SEEN on, unless it was on probation then or has jumped
// since.
fn Link.is_believed(self, seen: Stamp) -> Bool {
  was_on_probation = @probation_ends is some(end) and seen.arrived < end
  not was_on_probation and @conduct is not :jumped
}

// The time that passed at home from its latest SEEN to a later stamp that has been recorded. The
// home's own clock measures it best, since its error cancels out and the link plays no part.
pub fn Link.elapsed(self, from: Stamp, to: Stamp) -> Duration {
  claim every error: Duration {
    if @is_steady(error) { result == to.home - from.home }
  }

  claim result == to.home - from.home or result == to.arrived - from.arrived

  if @is_believed(seen: from) { to.home - from.home } else { to.arrived - from.arrived }
}

// Everything so far fits a clock that has always been ahead by `error`.
pub spec fn Link.is_steady(self, error: Duration) -> Bool {
  @conduct is not :jumped
    and @probation_ends is none
    and (if @conduct is :steady(sighting) { sighting.allows(error) })
    and @history.allows(error)
}

// A clock that is ahead by `error` could have made this stamp next.
pub spec fn Link.could_stamp(self, stamp: Stamp, error: Duration) -> Bool {
  stamp.home - stamp.arrived <= error and stamp.home >= (@latest_reading else stamp.home)
}

// The home's clock has been seen to run for this long since it read `start`.
pub spec fn Link.has_run_for(self, span: Duration, start: Moment) -> Bool {
  @latest_reading is some(latest) and latest - start >= span
}

// ## Noticing jumps

// Any stamp can show that the clock ran backward, or gained time.
pub fn Link.record_stamp(edit self, stamp: Stamp) {
  // No delay can make a steady clock look as if it had jumped.
  claim every error: Duration {
    if (old self).is_steady(error) and (old self).could_stamp(stamp, error) { @is_steady(error) }
  }

  ran_backward = @latest_reading is some(latest) and stamp.home < latest
  ran_ahead = @history.find(sample => sample.is_outrun_by(stamp)) is not none
    or (@conduct is :steady(sighting) and sighting.is_outrun_by(stamp))
  if ran_backward or ran_ahead { @record_jump() }
  @latest_reading = stamp.home
}

pub fn Link.record_round_trip(edit self, sent: Moment, stamp: Stamp) {
  claim every error: Duration {
    if (old self).is_steady(error) and (old self).could_stamp(stamp, error) {
      if error <= stamp.home - sent { @is_steady(error) }
    }
  }

  latest = Sample.of(sent, stamp)
  @record_stamp(stamp)
  @notice_loss_since_pongs(latest, stamp.arrived)
  @notice_loss_since_seen(latest, stamp.arrived)
  @history.edit_value(history => history.add(latest))
}

// A question can't appear before it's asked. That bounds the clock's error even if no ping has been
// answered yet, but too loosely to be of use for an estimate. Nor can it appear before it's first
// `sent` to this home, which may show that the clock had already lost time by then.
pub fn Link.record_sighting(edit self, asked: Moment, sent: Moment, stamp: Stamp) {
  // A jump would have cleared the history, so a steady clock isn't taken to have made one.
  claim every error: Duration {
    if (old self).is_steady(error) and (old self).could_stamp(stamp, error) {
      if error <= stamp.home - max(asked, sent) { @is_steady(error) and @history == old @history }
    }
  }

  @record_stamp(stamp)
  @notice_loss_since_pongs(Sample.of(sent, stamp), stamp.arrived)
  @conduct = :steady(Sample.of(asked, stamp))
}

fn Link.notice_loss_since_pongs(edit self, latest: Sample, now: Moment) {
  earlier = @history.find(sample => sample.is_undercut_by(latest, now)) else return
  @record_jump()
  if now - earlier.sent < long_absence { @probation_ends = now + probation }
}

fn Link.notice_loss_since_seen(edit self, latest: Sample, now: Moment) {
  if @conduct is :steady(sighting) and sighting.is_undercut_by(latest, now) { @record_jump() }
}

fn Link.record_jump(edit self) {
  @history = Frozen.of(History {})
  @conduct = :jumped
}

// ## Estimates

pub data Estimate {
  delay: Duration,        // One way, taken as half of the median round trip.
  clock_error: Duration,  // Positive if the home's clock is ahead.
}

// When to send a line so that, at the link's best recent speed, it gets there as the home's clock
// reads `home`. This and `estimate` are none until a ping has been answered.
pub fn Link.time_to_send(self, home: Moment) -> Moment? {
  home - (try @history.recent_bounds()).high
}

pub fn Link.estimate(self) -> Estimate? {
  bounds = try @history.recent_bounds()
  round_trips = @history.recent.map(sample => sample.high - sample.low).sorted()
  Estimate {
    delay: round_trips[round_trips.size / 2] / 2,
    clock_error: bounds.low + (bounds.high - bounds.low) / 2,
  }
}
