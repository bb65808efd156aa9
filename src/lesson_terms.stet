// The terms that the lesson's claims are written in. None of this runs.
part of lesson

// ## Speech

pub spec fn Delivery.notice(self) -> Notice {
  match self {
    :to(_, notice) | :to_everyone(notice) => notice
  }
}

spec fn Delivery.is_speech(self) -> Bool { @notice() is :answer(_, _, _) | :remark(_) }

// Nobody is heard between a question and its ranking, and a pupil only while holding the floor.
pub spec fn Lesson.may_be_heard(self, delivery: Delivery) -> Bool {
  match delivery.notice() {
    :answer(number, name, _) => {
      @question is some(question)
        and question.number == number
        and not question.round.turns.is_empty()
        and question.round.floor == name
    }
    :remark(_) => if @question is some(question) {
      not question.round.turns.is_empty()
    } else {
      true
    }
    else => true
  }
}

// ## The floor

// The open question's number, and who holds its floor.
pub spec fn Lesson.holder(self) -> (Int, Name)? {
  question = try @question
  (question.number, try question.round.floor)
}

pub spec fn Lesson.agrees_on_floor(self, delivery: Delivery) -> Bool {
  match delivery.notice() {
    :floor(number, name) => @holder() == (number, name)
    :ranked(number, names) => names.first() is some(first) and @holder() == (number, first)
    else => true
  }
}

pub spec fn Lesson.moves_on(self, event: Event) -> Bool {
  event is :requested(name, :next | :close | :ask(_)) and name == @teacher
}

pub spec fn Lesson.announces_holder(self, before: Lesson, deliveries: [Delivery]) -> Bool {
  if @holder() is some((number, name)) and @holder() != before.holder() {
    deliveries.has(:to_everyone(:floor(number, name)))
  }
}

pub spec fn Lesson.is_floor_due(self, now: Moment) -> Bool {
  @question is some(question) and question.round.is_floor_due(now)
}

pub spec fn Lesson.dates_turn(self, before: Lesson, now: Moment) -> Bool {
  if @holder() is not none and @holder() != before.holder() {
    @question?.round.turns.last()?.began == now
  }
}

// A new holder has raised a hand, or else the teacher's call on them has just been granted.
pub spec fn Lesson.has_rightful_holder(self, before: Lesson) -> Bool {
  if @holder() is some((_, name)) and @holder() != before.holder() {
    (any hand: Hand { @has_hand(hand) and hand.name == name }) or @is_newly_called(before, name)
  }
}

// ## What's on record

pub spec fn Lesson.is_open(self, number: Int) -> Bool { @question?.number == number }
pub spec fn Lesson.is_here(self, name: Text) -> Bool { @pupils.get(name)?.is_here else false }
pub spec fn Lesson.left_at(self, name: Text) -> Moment? { (try @pupils.get(name)).left_at }
pub spec fn Lesson.seen(self, name: Text) -> Stamp? { (try @question).seen.get(name) }
pub spec fn Lesson.sent_late(self, name: Text) -> Moment? { (try @question).sent_late.get(name) }

pub spec fn Lesson.was_here_lately(self, name: Text, now: Moment) -> Bool {
  @is_here(name) or (@left_at(name) is some(left_at) and now - left_at <= 60s)
}

// This is none unless the pupil is competing, and is being waited for.
pub spec fn Lesson.kept_down(self, name: Text) -> Duration? {
  (try @question).round.thinking.get(name)
}

pub spec fn Lesson.turns_spoken(self, name: Text) -> Int? { @pupils.get(name)?.turns_spoken }
pub spec fn Lesson.lines_said(self, name: Text) -> Int { @question?.lines_said.get(name) else 0 }

pub spec fn Lesson.has_hand(self, hand: Hand) -> Bool {
  @question is some(question) and question.round.has_hand(hand)
}

pub spec fn Lesson.was_called(self, name: Text) -> Bool {
  @question is some(question) and question.round.was_called(name)
}

pub spec fn Lesson.is_newly_called(self, before: Lesson, name: Text) -> Bool {
  @was_called(name) and not before.was_called(name)
}

pub spec fn Lesson.waiting_call(self) -> Call? { (try @question).round.call }

pub spec fn Lesson.time_since_seen(self, name: Text, stamp: Stamp) -> Duration? {
  (try @pupils.get(name)).link.elapsed(try @seen(name), stamp)
}

// Only the times of pings may differ.
spec fn Lesson.has_same_pupils(self, before: Lesson) -> Bool {
  every name: Text {
    if before.pupils.get(name) is some(was) {
      @pupils.get(name) is some(pupil) and pupil == Pupil { ..was, last_ping: pupil.last_ping }
    } else {
      not @pupils.has(name)
    }
  }
}

// The pupils, the hands and the words are as they were.
spec fn Lesson.has_same_records(self, before: Lesson) -> Bool {
  @has_same_pupils(before)
    and (every name: Text { @sent_late(name) == before.sent_late(name) })
    and (every name: Text { @seen(name) == before.seen(name) })
    and (every name: Text { @lines_said(name) == before.lines_said(name) })
    and (every hand: Hand { @has_hand(hand) == before.has_hand(hand) })
}

// ## What an event means

pub spec fn Lesson.ends_question(self, event: Event) -> Bool {
  event is :requested(name, :close | :ask(_)) and name == @teacher
}

pub spec fn Lesson.request_of(self, pupil: Text, event: Event) -> Request? {
  if event is :requested(name, request) and name == pupil and name != @teacher {
    request
  } else {
    none
  }
}

// The stamp on this pupil's first SEEN for the open question, if that's what the event is.
pub spec fn Lesson.new_sighting(self, name: Text, event: Event, now: Moment) -> Stamp? {
  :seen(number, home) = try @request_of(name, event) else return none
  if @is_open(number) and @seen(name) is none { Stamp { home, arrived: now } } else { none }
}

// The same for a PONG that isn't for a ping in the future.
pub spec fn Lesson.new_pong(self, name: Text, event: Event, now: Moment) -> Stamp? {
  :pong(sent, home) = try @request_of(name, event) else return none
  if sent <= (try @pupils.get(name)).last_ping { Stamp { home, arrived: now } } else { none }
}

// The same for the first HAND of a pupil who is competing, and has seen the open question.
pub spec fn Lesson.new_hand(self, name: Text, event: Event, now: Moment) -> Stamp? {
  :hand(number, home) = try @request_of(name, event) else return none
  question = try @question
  may_raise = @kept_down(name) is not none and not question.round.has_used_hand(name)
  if @is_open(number) and @seen(name) is not none and may_raise {
    Stamp { home, arrived: now }
  } else {
    none
  }
}

// Whether the event is a line from this pupil, who holds the floor and has lines left.
pub spec fn Lesson.is_answer_of(self, name: Text, event: Event) -> Bool {
  @request_of(name, event) is some(:say(number, _))
    and @holder() is some((open, holder))
    and number == open
    and name == holder
    and @lines_said(name) < 100
}

pub spec fn Lesson.passes_on_answer(self, event: Event, deliveries: [Delivery]) -> Bool {
  if event is :requested(name, :say(number, text)) and @is_answer_of(name, event) {
    deliveries.has(:to_everyone(:answer(number, name, text)))
  }
}

// ## What an event changes

pub spec fn Lesson.records_presence(self, before: Lesson, event: Event, now: Moment) -> Bool {
  every name: Text {
    (@is_here(name), @left_at(name)) == match event {
      :joined(who) if who == name and who != @teacher => (true, before.left_at(name))
      :left(who) if who == name and who != @teacher => (false, some(now))
      else => (before.is_here(name), before.left_at(name))
    }
  }
}

// A question waits for the pupils who were here in the minute before it's asked, and those who join
// before its first ranking. Each is then waited for until their hand arrives or they're called on.
pub spec fn Lesson.records_entrants(self, before: Lesson, event: Event, now: Moment) -> Bool {
  every name: Text {
    (@kept_down(name) is not none)
      == if @is_newly_called(before, name) {
        false
      } else if before.ends_question(event) {
        event is :requested(_, :ask(_)) and before.was_here_lately(name, now)
      } else if before.kept_down(name) is not none {
        before.new_hand(name, event, now) is none
      } else {
        event is :joined(who)
          and who == name
          and who != @teacher
          and before.question is some(question)
          and question.round.turns.is_empty()
          and not question.round.has_used_hand(name)
      }
  }
}

// A pupil's count goes up by one with their first line on a question, and never changes otherwise.
pub spec fn Lesson.records_turns(self, before: Lesson, event: Event) -> Bool {
  every name: Text {
    new_lines = if before.is_answer_of(name, event) { 1 } else { 0 }
    new_turns = if before.lines_said(name) == 0 { new_lines } else { 0 }
    lines = if before.ends_question(event) { 0 } else { before.lines_said(name) + new_lines }
    @lines_said(name) == lines
      and (@turns_spoken(name) else 0) == (before.turns_spoken(name) else 0) + new_turns
  }
}

// A question counts as sent late only to a pupil who had been away ever since it was asked.
pub spec fn Lesson.records_late_sendings(self, before: Lesson, event: Event, now: Moment) -> Bool {
  every name: Text {
    @sent_late(name)
      == if before.ends_question(event) {
        none
      } else if event is :joined(who) and who == name and before.has_missed_question(name) {
        some(now)
      } else {
        before.sent_late(name)
      }
  }
}

pub spec fn Lesson.has_missed_question(self, name: Text) -> Bool {
  name != @teacher
    and not @is_here(name)
    and @left_at(name) is some(left_at)
    and @question is some(question)
    and left_at < question.asked
}

// A home's first SEEN is kept until the question ends.
pub spec fn Lesson.records_sightings(self, before: Lesson, event: Event, now: Moment) -> Bool {
  every name: Text {
    if before.ends_question(event) {
      @seen(name) is none
    } else {
      @seen(name) == (before.new_sighting(name, event, now) else before.seen(name))
    }
  }
}

// How long this pupil's pongs have shown their hand to be down, counting any that the event brings.
pub spec fn Lesson.shown_down(
  self,
  before: Lesson,
  event: Event,
  now: Moment,
  name: Text,
) -> Duration {
  was = if before.ends_question(event) { 0s } else { before.kept_down(name) else 0s }
  pong = before.new_pong(name, event, now) else return was
  max(was, @time_since_seen(name, pong) else was)
}

// A hand is recorded as down for just that long.
pub spec fn Lesson.records_hands_down(self, before: Lesson, event: Event, now: Moment) -> Bool {
  every name: Text {
    if @kept_down(name) is some(kept_down) { kept_down == @shown_down(before, event, now, name) }
  }
}

// Whether this is the hand that the event raises. Its reaction is the time from that home's SEEN to
// its HAND, unless the home had already shown it down for longer.
pub spec fn Lesson.is_raised(self, hand: Hand, before: Lesson, event: Event, now: Moment) -> Bool {
  before.new_hand(hand.name, event, now) is some(stamp)
    and @time_since_seen(hand.name, stamp) is some(gap)
    and before.kept_down(hand.name) is some(kept_down)
    and hand.reaction == max(gap, kept_down)
    and hand.arrived == now
    and hand.turns_spoken == before.turns_spoken(hand.name)
}

// The hands are exactly those that have been raised since the question was asked.
pub spec fn Lesson.records_hands(self, before: Lesson, event: Event, now: Moment) -> Bool {
  every hand: Hand {
    if before.ends_question(event) {
      not @has_hand(hand)
    } else {
      @has_hand(hand) == (before.has_hand(hand) or @is_raised(hand, before, event, now))
    }
  }
}

// ## Calls

// The call that needs a reply once the event has happened. A new one's cutoff is the time since the
// question was asked, and it may wait for the limit from now.
pub spec fn Lesson.call_to_settle(self, event: Event, now: Moment) -> Call? {
  question = try @question
  if event is :requested(caller, :call(name)) and caller == @teacher {
    contest = Contest { cutoff: now - question.asked, deadline: now + @rules.waiting_limit }
    Call { name, contest }
  } else if @ends_question(event) {
    none
  } else {
    question.round.call
  }
}

// The floor is free, no hand is waiting, and the pupil is here and still competing.
pub spec fn Lesson.may_call(self, name: Text) -> Bool {
  @question is some(question)
    and question.round.floor is none
    and question.round.waiting.is_empty()
    and @is_here(name)
    and @kept_down(name) is not none
}

// The limit has run out, or all who are competing have kept their hands down past the cutoff.
pub spec fn Lesson.is_due(self, call: Call, now: Moment) -> Bool {
  now >= call.contest.deadline or every name: Text {
    if @kept_down(name) is some(kept_down) { kept_down > call.contest.cutoff }
  }
}

// The call has begun the latest turn, with no hand waiting, and its pupil is here.
pub spec fn Lesson.has_granted(self, call: Call) -> Bool {
  @question is some(question)
    and question.round.floor == call.name
    and question.round.waiting.is_empty()
    and question.round.turns.last()?.origin == :called(call)
    and @is_here(call.name)
}

// A call is granted only when it's due, waits only until then, and is refused just when a new one
// would be.
pub spec fn Lesson.settles(
  self,
  call: Call,
  before: Lesson,
  now: Moment,
  deliveries: [Delivery],
) -> Bool {
  if @is_newly_called(before, call.name) {
    @waiting_call() is none and @has_granted(call) and @is_due(call, now)
  } else if @may_call(call.name) {
    @waiting_call() == call and not @is_due(call, now)
  } else {
    @waiting_call() is none and any delivery in deliveries {
      delivery is :to(receiver, :refused(_)) and receiver == @teacher
    }
  }
}

// Nobody else is called on, and a call that's granted is remembered until the question ends. It has
// waited for its own pupil's hand too.
pub spec fn Lesson.records_calls(self, before: Lesson, event: Event, now: Moment) -> Bool {
  every name: Text {
    if @is_newly_called(before, name) {
      before.call_to_settle(event, now) is some(call)
        and call.name == name
        and (now >= call.contest.deadline
          or @shown_down(before, event, now, name) > call.contest.cutoff)
    } else {
      @was_called(name) == (before.was_called(name) and not before.ends_question(event))
    }
  }
}

// ## Clocks that are only set wrong

// All that's on record for this pupil fits a clock that has always been ahead by `error`.
pub spec fn Lesson.has_steady_clock(self, name: Text, error: Duration) -> Bool {
  Pupil { link, .. } = @pupils.get(name) else return false
  kept_down = @kept_down(name) else 0s
  link.is_steady(error)
    and if @seen(name) is some(seen) {
      link.has_run_for(kept_down, start: seen.home) and kept_down >= 0s
    } else {
      kept_down == 0s
    }
}

// Such a clock could have made any new stamp that the event brings from this pupil: after its other
// stamps, after the ping or the question was sent, and before now.
pub spec fn Lesson.fits_clock(
  self,
  event: Event,
  now: Moment,
  name: Text,
  error: Duration,
) -> Bool {
  Pupil { link, .. } = @pupils.get(name) else return false
  if @new_pong(name, event, now) is some(stamp) and event is :requested(_, :pong(sent, _)) {
    link.could_stamp(stamp, error) and error <= stamp.home - sent
  } else if @new_sighting(name, event, now) is some(stamp) and @question is some(question) {
    sent = max(question.asked, @sent_late(name) else question.asked)
    link.could_stamp(stamp, error) and error <= stamp.home - sent
  } else if @new_hand(name, event, now) is some(stamp) {
    link.could_stamp(stamp, error)
  } else {
    true
  }
}

pub spec fn Lesson.keeps_clocks_steady(self, before: Lesson, event: Event, now: Moment) -> Bool {
  every name: Text {
    every error: Duration {
      if before.has_steady_clock(name, error) and before.fits_clock(event, now, name, error) {
        @has_steady_clock(name, error)
      }
    }
  }
}

pub spec fn Lesson.ranks_true_reactions(self, before: Lesson, event: Event, now: Moment) -> Bool {
  every hand: Hand {
    every error: Duration {
      if before.has_steady_clock(hand.name, error)
          and before.fits_clock(event, now, hand.name, error) {
        if @has_hand(hand) and not before.has_hand(hand) {
          event is :requested(_, :hand(_, raised))
            and before.seen(hand.name) is some(seen)
            and hand.reaction == raised - seen.home
        }
      }
    }
  }
}
