// The contest for the floor on one question.
//
// A guess at a link's delay would fail whenever the link stalled. So the floor is given early only
// on evidence: every pupil has either raised a hand, or is known to have kept it down for too long
// to win. Each turn is decided in this way, so second place is as fair as first. While no hand is
// waiting, the teacher may call on a pupil instead, and her call needs the same evidence.
import ./protocol { Name, Refusal }
import ./ranking { Hand, is_clearly_quicker, is_unbeaten }

pub type Span = Duration where it >= 0s

pub data Rules {
  margin: Span,             // Reactions that are this close are too close to call.
  waiting_limit: Span,      // The longest that a hand is kept waiting for slower links.
  shortest_reaction: Span,  // Any hand that's quicker is a false start.
}

pub fn Rules.is_false_start(self, reaction: Duration) -> Bool { reaction < @shortest_reaction }

// A turn that's being decided: the slowest reaction that could win it, and when time is up.
pub data Contest { cutoff: Duration, deadline: Moment }

// The teacher's call on a pupil. Its cutoff is the time from the question to the call.
pub data Call { name: Name, contest: Contest }

// How a pupil got the floor. `deadline` is when the turn's waiting limit ran out, or would have.
pub type Origin = won(hand: Hand, deadline: Moment) | called(Call)

pub data Turn { origin: Origin, began: Moment }

pub fn Turn.holder(self) -> Name {
  match @origin {
    :won(hand, _) => hand.name
    :called(call) => call.name
  }
}

pub type Round {
  pub readonly rules: Rules,

  // The pupils who may still raise a hand, and how long each is known to have kept it down.
  pub readonly thinking: Map<Text, Duration> = Map(),
  pub readonly waiting: List<Hand> = [],
  pub readonly call: Call? = none,  // Like those hands, it's waiting for any that are on their way.
  pub readonly false_starts: List<Hand> = [],  // In the order of their arrival.
  pub readonly turns: List<Turn> = [],
  pub readonly floor: Name? = none,
}
  // **Fairness.** A hand that is waiting, though it was clearly quicker than one that has had the
  // floor, missed that turn's waiting limit.
  claim every turn in @turns {
    if turn.origin is :won(winner, deadline) {
      every hand in @waiting {
        if is_clearly_quicker(hand.reaction, winner.reaction, @rules.margin) {
          hand.arrived >= deadline
        }
      }
    }
  }

  // If a turn was won early, any hand that is yet to come will be slower.
  claim every turn in @turns {
    if turn.origin is :won(winner, deadline) {
      turn.began >= deadline or every _, kept_down in @thinking { kept_down > winner.reaction }
    }
  }

  // The same two hold for a call. A hand that is waiting, though it was no slower than the call,
  // missed that call's waiting limit.
  claim every turn in @turns {
    if turn.origin is :called(call) {
      every hand in @waiting {
        if hand.reaction <= call.contest.cutoff { hand.arrived >= call.contest.deadline }
      }
    }
  }

  claim every turn in @turns {
    if turn.origin is :called(call) {
      turn.began >= call.contest.deadline
        or every _, kept_down in @thinking { kept_down > call.contest.cutoff }
    }
  }

  // **False starts.** No hand that's quicker than a child could be is ranked, or has the floor.
  claim every hand in @waiting { hand.reaction >= @rules.shortest_reaction }
  claim every turn in @turns {
    if turn.origin is :won(winner, _) { winner.reaction >= @rules.shortest_reaction }
  }

  // Only such a hand is set aside. Its pupil never holds the floor, and nobody waits for them.
  claim every early in @false_starts {
    early.reaction < @rules.shortest_reaction
      and @floor != early.name
      and not @thinking.has(early.name)
      and every hand in @waiting { hand.name != early.name }
  }

  // A pupil who is waiting or has had a turn can't start early, or be called on.
  claim every hand in @waiting { not @thinking.has(hand.name) }
  claim every turn in @turns { not @thinking.has(turn.holder()) }

  // Only the pupil whose turn is the latest can hold the floor.
  claim if @floor is some(holder) { @turns.last() is some(turn) and turn.holder() == holder }

  // A hand only stops waiting by being given the floor.
  claim every method except [give_floor] {
    every hand in old @waiting { @waiting.has(hand) }
  }

  // A turn only begins by being won, or by a call.
  claim every method except [give_floor] { @turns == old @turns }

  // The floor can't be taken from a pupil whose turn hasn't been ended.
  claim every method except [end_turn] {
    if old @floor is not none { @floor == old @floor }
  }

pub fn Round.new(rules: Rules) -> Round { Round { rules } }

pub fn Round.is_ranked(self) -> Bool { not @turns.is_empty() }

pub fn Round.is_racing(self, name: Str) -> Bool { @floor is none and @thinking.has(name) }

// A call uses up the pupil's hand, just as if they had raised it.
pub fn Round.has_used_hand(self, name: Str) -> Bool {
  claim result == (@was_called(name) or any hand: Hand { @has_hand(hand) and hand.name == name })

  @waiting.any(hand => hand.name == name)
    or @false_starts.any(hand => hand.name == name)
    or @turns.any(turn => turn.holder() == name)
}

pub spec fn Round.has_hand(self, hand: Hand) -> Bool {
  @waiting.has(hand)
    or @false_starts.has(hand)
    or any turn in @turns { turn.origin is :won(winner, _) and winner == hand }
}

pub spec fn Round.was_called(self, name: Str) -> Bool {
  any turn in @turns { turn.origin is :called(call) and call.name == name }
}

// Lets a pupil compete, unless the floor has already been given without waiting for them.
pub fn Round.enter(edit self, name: Name) {
  if @is_ranked() or @thinking.has(name) or @has_used_hand(name) { return }
  @thinking[name] = 0s
}

// Records that a pupil's hand was still down this long after the question appeared.
pub fn Round.record_hand_down(edit self, name: Str, elapsed: Duration) {
  kept_down = @thinking.get(name) else return
  @thinking[name] = max(kept_down, elapsed)
}

// Returns the reaction that counts. A home can't backdate a hand to when it said that it was down.
pub fn Round.raise(edit self, hand: Hand) -> Duration {
  require @thinking.has(hand.name)
  require every turn in @turns { turn.began <= hand.arrived }

  claim (old @thinking).get(hand.name) is some(kept_down)
    and result == max(hand.reaction, kept_down)
  claim if result < @rules.shortest_reaction {
    @false_starts == old @false_starts + [Hand { ..hand, reaction: result }]
      and @waiting == old @waiting
  } else {
    @waiting == old @waiting + [Hand { ..hand, reaction: result }]
      and @false_starts == old @false_starts
  }

  kept_down = @thinking.swap_remove(hand.name) else panic("the pupil is thinking")
  reaction = max(hand.reaction, kept_down)
  edit hands = if @rules.is_false_start(reaction) { @false_starts } else { @waiting }
  hands.push(Hand { ..hand, reaction })
  reaction
}

// Begins the wait for a call that's made `elapsed` after the question was asked.
pub fn Round.begin_call(edit self, name: Name, elapsed: Duration, now: Moment) {
  @call = Call { name, contest: Contest { cutoff: elapsed, deadline: now + @rules.waiting_limit } }
}

pub fn Round.drop_call(edit self) { @call = none }

// Why this pupil can't be called on just now, if there's a reason.
pub fn Round.refusal_of_call(self, name: Name, is_here: Bool) -> Refusal? {
  if @floor is not none { return :floor_is_taken }
  if not @waiting.is_empty() { return :hands_are_up }
  if is_here and @thinking.has(name) { none } else { :cannot_call }
}

// This is none unless a hand or a call is waiting for a free floor.
pub fn Round.contest(self) -> Contest? {
  if @floor is not none { return none }
  if @waiting.is_empty() { return @call?.contest }
  Contest {
    cutoff: try ranking.cutoff(@waiting, @rules.margin),
    deadline: (try @waiting.min_by(hand => hand.arrived)).arrived + @rules.waiting_limit,
  }
}

// Whether time is up, or no hand that's yet to come could win.
fn Round.is_over(self, contest: Contest, now: Moment) -> Bool {
  now >= contest.deadline or @thinking.all((_, kept_down) => kept_down > contest.cutoff)
}

pub spec fn Round.has_waited_the_limit(self, now: Moment) -> Bool {
  any hand in @waiting { now >= hand.arrived + @rules.waiting_limit }
}

pub spec fn Round.nobody_else_could_win(self) -> Bool {
  every _, kept_down in @thinking {
    any hand in @waiting { is_clearly_quicker(hand.reaction, kept_down, @rules.margin) }
  }
}

pub spec fn Round.is_floor_due(self, now: Moment) -> Bool {
  @floor is none
    and not @waiting.is_empty()
    and (@has_waited_the_limit(now) or @nobody_else_could_win())
}

// Gives the floor to the first hand or to the call, if it's time to, and returns the new turn.
pub fn Round.give_floor(edit self, now: Moment) -> Turn? {
  // A call that had a reason to be refused has been dropped.
  proved require if @call is some(call) {
    @floor is none and @waiting.is_empty() and @thinking.has(call.name)
  }

  // **Waiting.** The class waits exactly until nobody else could win, or the limit is reached.
  claim (result?.origin is some(:won(_, _))) == (old self).is_floor_due(now)
  claim (result?.origin is some(:called(_)))
    == (old @call is some(call) and (old self).is_over(call.contest, now))

  claim if result is some(turn) {
    @turns == old @turns + [turn]
      and turn.began == now
      and @floor == turn.holder()
      and @call is none
  } else {
    identical(self, old self)
  }

  claim every hand: Hand { @has_hand(hand) == (old self).has_hand(hand) }

  // The winner is the pupil who has spoken least, of those whom nobody clearly beat.
  claim if result?.origin is some(:won(winner, _)) {
    is_unbeaten(winner, old @waiting, @rules.margin) and every hand in old @waiting {
      if is_unbeaten(hand, old @waiting, @rules.margin) { winner.turns_spoken <= hand.turns_spoken }
    }
  }

  // Only that hand stops waiting. The turn's deadline allows the whole waiting limit, from the
  // arrival of one of its hands.
  claim if result?.origin is some(:won(winner, deadline)) {
    is_permutation(@waiting + [winner], old @waiting)
      and any hand in old @waiting { deadline == hand.arrived + @rules.waiting_limit }
  }

  contest = try @contest()
  if not @is_over(contest, now) { return none }

  origin: Origin = if @call.take() is some(call) {
    _ = @thinking.swap_remove(call.name)  // Nobody waits for that pupil's hand any more.
    :called(call)
  } else {
    :won(@waiting.remove(try ranking.find_first(@waiting, @rules.margin)), contest.deadline)
  }

  turn = Turn { origin, began: now }
  @turns.push(turn)
  @floor = turn.holder()
  turn
}

pub fn Round.end_turn(edit self) { @floor = none }
