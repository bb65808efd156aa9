// The relay's defaults, for any test that doesn't run main.
pub const usual_rules = Rules { margin: 50ms, waiting_limit: 3s, shortest_reaction: 150ms }

fn at(time: Duration) -> Moment { Moment.epoch() + time }

fn round_of(names: [Name]) -> Round {
  var round = Round(usual_rules)
  for name in names { round.enter(name) }
  round
}

fn Round.receive(edit self, name: Name, reaction: Duration, arrived: Duration) {
  _ = @raise(Hand { name, reaction, turns_spoken: 0, arrived: at(arrived) })
}

// Grants a call that was made at `time`, once its waiting limit has run out.
fn Round.call_at(edit self, name: Name, time: Duration) {
  @begin_call(name, elapsed: time, at(time))
  expect @winner_at(time + 3s) == name
}

fn Round.winner_at(edit self, time: Duration) -> Name? { @give_floor(at(time))?.holder() }

test "a quicker hand wins at the last moment of the waiting limit" {
  var round = round_of(["ann", "bob"])
  round.receive("ann", 500ms, arrived: 520ms)
  expect round.winner_at(3519ms) is none
  round.receive("bob", 300ms, arrived: 3519ms)
  expect round.winner_at(3519ms) == "bob"
}

test "a hand that misses the limit doesn't take the floor, but is next" {
  var round = round_of(["ann", "bob", "cat"])
  round.receive("ann", 500ms, arrived: 520ms)
  round.receive("cat", 2s, arrived: 2020ms)
  expect round.winner_at(3520ms) == "ann"

  round.receive("bob", 300ms, arrived: 4s)
  expect round.winner_at(4s) is none
  round.end_turn()
  expect round.winner_at(5s) == "bob"
}

test "the wait ends once the other hands are known to be clearly slower" {
  var round = round_of(["ann", "bob"])
  round.receive("ann", 500ms, arrived: 520ms)
  round.record_hand_down("bob", 550ms)
  expect round.winner_at(1s) is none
  round.record_hand_down("bob", 551ms)
  expect round.winner_at(1s) == "ann"
}

test "second place waits for slow links too" {
  var round = round_of(["ann", "bob", "cat"])
  round.receive("ann", 300ms, arrived: 320ms)
  round.receive("bob", 900ms, arrived: 920ms)
  round.record_hand_down("cat", 351ms)
  expect round.winner_at(1351ms) == "ann"

  round.end_turn()
  expect round.winner_at(1400ms) is none
  round.receive("cat", 500ms, arrived: 1500ms)
  expect round.winner_at(1500ms) == "cat"
}

test "a hand can't be backdated, even by entering again" {
  var round = round_of(["ann"])
  round.record_hand_down("ann", 2s)
  round.enter("ann")
  round.receive("ann", -1h, arrived: 3s)
  expect round.waiting[0].reaction == 2s
}

test "a hand that's backdated to a false start counts from when it was last down" {
  var round = round_of(["ann"])
  (kept_down, winner) = each<(Duration, Name?)>((149ms, none), (150ms, "ann"))
  round.record_hand_down("ann", kept_down)
  round.receive("ann", 0ms, arrived: 200ms)
  expect round.winner_at(1h) == winner
}

test "nobody gets a second hand, or enters after the floor has been given" {
  var round = round_of(["ann"])
  expect round.winner_at(1h) is none
  round.receive("ann", 1h, arrived: 1h)
  round.enter("ann")
  expect round.winner_at(1h) == "ann"
  round.enter("bob")
  expect round.thinking.is_empty()
}

test "a call counts as a ranking, and uses up the pupil's hand" {
  var round = round_of(["ann", "bob"])
  round.call_at("bob", 2s)
  expect round.floor == "bob" and round.is_ranked()
  expect round.has_used_hand("bob") and not round.has_used_hand("ann")

  round.end_turn()
  for name in ["bob", "cat"] { round.enter(name) }
  expect round.thinking.keys() == ["ann"]
}

test "a hand that arrives in a called turn is next, and doesn't wait for that turn's pupil" {
  var round = round_of(["ann", "bob"])
  round.call_at("bob", 200ms)
  round.receive("ann", 150ms, arrived: 3900ms)
  expect round.winner_at(4s) is none
  round.end_turn()
  expect round.winner_at(4s) == "ann"
}
