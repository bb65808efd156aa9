// Watches a lesson, knowing what really happened in each home, and fails the test if a rule in
// NOTES.md is broken. It's written from those rules, and shares no logic with the relay.
import ./lesson { Delivery, Event }
import ./protocol { Name, Notice, Refusal, Request }

// All times are in milliseconds, on the relay's clock unless they're in a request.
pub const margin = 50
const waiting_limit = 3000
pub const shortest_reaction = 150

// A stamp: what the home's clock read, when it really was, and when it reached the relay.
data Reading { clock: Int, made: Int, arrived: Int }

// When a home's clock jumped, and how far.
data Jump { at: Int, size: Int }

// A smaller jump may pass for a change in the link's delay, or for a clock that has stopped.
const plain_jump = 60_000

// A plain jump before the question appeared can't matter. Any other may be noticed late.
fn Jump.may_skew(self, seen: Reading) -> Bool {
  @at >= seen.made - if @size.abs() >= plain_jump { 0 } else { 120_000 }
}

// One pupil's part in one question.
data Entrant {
  name: Name,
  turns_spoken: Int,
  seen: Reading? = none,
  elapsed: Int = 0,  // The true reaction, or until then, how long a pong has shown the hand down.
  doubt: Int = 0,    // How far out the relay may be about that. It's 0 for a steady clock.
  arrived: Int? = none,
  announced: Duration = 0s,
}

// A clock that drifts excuses just its drift. A jump may also excuse a change in the link's delay,
// as NOTES.md says. The jump itself is excused only if it's small.
fn Entrant.measure(edit self, reading: Reading, jumps: [Jump]) {
  seen = @seen else return
  @elapsed = reading.made - seen.made
  clock_skew = (reading.clock - seen.clock - @elapsed).abs()
  link_skew = (reading.arrived - seen.arrived - @elapsed).abs()
  if clock_skew < plain_jump { @doubt = max(@doubt, clock_skew) }
  if jumps.any(jump => jump.may_skew(seen)) { @doubt = max(@doubt, link_skew) }
}

fn Entrant.surely_beats(self, other: Entrant) -> Bool {
  other.elapsed - @elapsed > margin + @doubt + other.doubt
}

fn Entrant.may_beat(self, other: Entrant) -> Bool {
  @name != other.name and other.elapsed - @elapsed > margin - @doubt - other.doubt
}

// `received` is whose hands were waiting when the floor was given.
data Award { winner: Name, deadline: Int, received: List<Name> }

// `elapsed` is from the question to the call. `down` is whose hands hadn't arrived by its turn.
data Call { name: Name, elapsed: Int, deadline: Int, down: List<Name> = [] }

data Race {
  text: Text,
  asked: Int,
  entrants: Map<Name, Entrant> = Map(),
  raised: List<Name> = [],
  early: List<Name> = [],  // These are out of the race.
  calls: List<Call> = [],  // So are the pupils who were given the floor by these.
  waiting_call: Call? = none,
  awards: List<Award> = [],
  holder: Name? = none,
  has_holder_spoken: Bool = false,
  free_since: Int,
  is_open: Bool = true,
}

fn Race.is_ranked(self) -> Bool { not @awards.is_empty() or not @calls.is_empty() }
fn Race.was_called(self, name: Name) -> Bool { @calls.any(call => call.name == name) }

fn Race.is_down(self, entrant: Entrant) -> Bool {
  entrant.arrived is none and not @was_called(entrant.name)
}

fn Race.has_won(self, name: Name) -> Bool { @awards.any(award => award.winner == name) }

// In the order of their arrival.
fn Race.waiting(self) -> List<Entrant> {
  @raised.filter(name => not @has_won(name)).map(name => @entrants[name])
}

fn Race.deadline(self) -> Int? {
  (try @waiting().filter_map(hand => hand.arrived).min()) + waiting_limit
}

// Whether every hand that's still down has been beaten.
fn Race.is_settled(self, beats: fn(Entrant, Entrant) -> Bool) -> Bool {
  hands = @waiting()
  @entrants.all((_, each) => not @is_down(each) or hands.any(hand => beats(hand, each)))
}

pub type Judge {
  now: Int = 0,
  present: Set<Name> = Set(),
  last_present: Map<Name, Int>,
  jumps: Map<Name, List<Jump>>,
  turns_spoken: Map<Name, Int>,
  races: List<Race> = [],  // One for each question so far.
}

// Rule 14. For all that the relay knows, anyone was in the class until it started.
pub fn Judge.new(pupils: [Name], started: Int) -> Judge {
  Judge {
    last_present: Map.of(pupils, name => (name, started)),
    jumps: Map.of(pupils, name => (name, List<Jump>())),
    turns_spoken: Map.of(pupils, name => (name, 0)),
  }
}

fn Judge.race(self) -> edit Race { @races[@races.size - 1] }
fn Judge.is_open(self) -> Bool { @races.last()?.is_open else false }

// Checks what the relay did about an event. `made` is when its stamp, if it has one, was made.
pub fn Judge.observe(edit self, event: Event, made: Int, now: Int, deliveries: [Delivery]) {
  @now = now
  for name in @present.keys() { @last_present[name] = now }
  var expected: List<Delivery> = match event {
    :joined(name) => @join(name)
    :left(name) => if @present.swap_remove(name) { [:to("kim", :left(name))] } else { [] }
    :requested(name, request) => @hear(name, request, made, deliveries) catch refusal {
      [:to(name, :refused(refusal))]
    }
    :time_passed => []
  }

  expected.append(@settle_call(deliveries))

  // Any floor that a call doesn't account for has to have been won.
  if deliveries.count(is_floor) > expected.count(is_floor) { expected.append(@award(deliveries)) }

  expect deliveries.filter_map(without_timing) == expected

  // Rule 5.
  if @is_open() and @race().holder is none and @race().deadline() is some(deadline) {
    expect now < deadline and not @race().is_settled(Entrant.surely_beats)
  }
}

fn is_floor(delivery: Delivery) -> Bool { delivery is :to_everyone(:floor(_, _)) }

// The rules don't say when to ping, or what the estimates should be.
fn without_timing(delivery: Delivery) -> Delivery? {
  match delivery {
    :to(_, :ping(_)) => none
    :to(to, :pupil(name, is_here, turns, _)) => :to(to, :pupil(name, is_here, turns, none))
    else => delivery
  }
}

pub fn Judge.note_jump(edit self, name: Name, at: Int, size: Int) {
  @jumps[name].push(Jump { at, size })
}

pub fn Judge.is_present(self, name: Name) -> Bool { @present.has(name) }

fn Judge.join(edit self, name: Name) -> List<Delivery> {
  var notices: List<Notice> = [:welcome(name, if name == "kim" { :teacher } else { :pupil })]
  if @races.last() is some(race) and race.is_open {
    number = @races.size
    notices.push(:question(number, race.text))
    for hand in race.waiting().filter(hand => name == "kim" or name == hand.name) {
      notices.push(:raised(number, hand.name, hand.announced))
    }

    for pupil in race.early.filter(pupil => name == "kim" or name == pupil) {
      notices.push(:early(number, pupil, race.entrants[pupil].announced))
    }

    if race.holder is some(holder) { notices.push(:floor(number, holder)) }
  }

  deliveries = notices.map(notice => Delivery.to(name, notice))
  if name == "kim" { return deliveries }
  @present.add(name)
  if @is_open() and not @race().is_ranked() { @enter(name) }
  deliveries + [:to("kim", :joined(name))]
}

fn Judge.enter(edit self, name: Name) {
  turns_spoken = @turns_spoken[name]
  _ = @race().entrants.get_or_insert(name, Entrant { name, turns_spoken })
}

fn Judge.hear(
  edit self,
  name: Name,
  request: Request,
  made: Int,
  replies: [Delivery],
) -> List<Delivery> {
  is_teachers = request is :ask(_) | :tell(_) | :call(_) | :next | :close | :roll
  if is_teachers != (name == "kim") { fail Refusal.not_allowed }
  if request is :call(_) | :next | :close and not @is_open() { fail Refusal.not_open }

  match request {
    :ask(text) => {
      if @is_open() { @race().is_open = false }
      @races.push(Race { text, asked: @now, free_since: @now })
      for pupil, time in copy @last_present {
        if @now - time <= 60_000 { @enter(pupil) }  // Rule 1 outlasts a dropped link.
      }

      [:to_everyone(:question(@races.size, text))]
    }
    :call(pupil) => {
      elapsed = @now - @race().asked
      @race().waiting_call = Call { name: pupil, elapsed, deadline: @now + waiting_limit }
      []
    }
    :next => {
      if @race().holder is none { fail Refusal.floor_is_free }
      @race().holder = none
      @race().free_since = @now
      [:to_everyone(:free(@races.size))]
    }
    :tell(text) => {
      if @is_open() and not @race().is_ranked() { fail Refusal.not_ranked }  // Rule 3.
      [:to_everyone(:remark(text))]
    }
    :close => {
      @race().is_open = false
      [:to_everyone(:closed(@races.size))]
    }
    :roll => {
      roll = @turns_spoken.map((each, turns) => Notice.pupil(each, @present.has(each), turns, none))
      (roll + [:end_of_roll]).map(notice => Delivery.to("kim", notice))
    }
    :pong(_, clock) => @hear_pong(name, @reading(clock, made))
    :seen(number, clock) => @hear_seen(name, number, @reading(clock, made))
    :hand(number, clock) => @hear_hand(name, number, @reading(clock, made), replies)
    :say(number, text) => @hear_answer(name, number, text)
    :recap(_) => panic("the relay answers a recap without the lesson")
  }
}

pub fn Judge.has_waiting_call(self) -> Bool { @is_open() and @race().waiting_call is not none }

fn Judge.check_call(self, name: Name) {
  race = @race()
  if race.holder is not none { fail Refusal.floor_is_taken }  // Rule 13.
  if not race.waiting().is_empty() { fail Refusal.hands_are_up }
  if not @present.has(name) or not race.entrants.has(name) { fail Refusal.cannot_call }
  if race.has_won(name) or race.was_called(name) { fail Refusal.cannot_call }
  if race.early.has(name) { fail Refusal.cannot_call }  // Rule 7.
}

fn Judge.settle_call(edit self, deliveries: [Delivery]) -> List<Delivery> {
  if not @is_open() { return [] }
  call = @race().waiting_call.take() else return []
  @check_call(call.name) catch refusal { return [:to("kim", :refused(refusal))] }

  // Rule 5. The call waits only while a quicker hand could be on its way.
  edit race = @race()
  down = race.entrants.values().filter(each => race.is_down(each))
  if not deliveries.any(is_floor) {
    expect @now < call.deadline and down.any(each => each.elapsed - each.doubt <= call.elapsed)
    race.waiting_call = call
    return []
  }

  expect @now == call.deadline or down.all(each => each.elapsed + each.doubt > call.elapsed)
  race.calls.push(Call { ..call, down: down.map(each => each.name) })
  @begin_turn([call.name])
}

fn Judge.reading(self, clock: Moment, made: Int) -> Reading {
  Reading { clock: clock.ms(), made, arrived: @now }
}

fn Judge.hear_pong(edit self, name: Name, reading: Reading) -> List<Delivery> {
  if not @is_open() { return [] }
  edit entrant = @race().entrants.get(name) else return []
  if entrant.arrived is none { entrant.measure(reading, @jumps[name]) }
  []
}

fn Judge.hear_seen(edit self, name: Name, number: Int, reading: Reading) -> List<Delivery> {
  edit entrant = @races[number - 1].entrants.get(name) else return []
  if entrant.seen is none { entrant.seen = reading }
  []
}

fn Judge.hear_hand(
  edit self,
  name: Name,
  number: Int,
  reading: Reading,
  replies: [Delivery],
) -> List<Delivery> {
  edit race = @races[number - 1]
  refusal = if race.is_open { Refusal.joined_late } else { :not_open }
  was_called = race.was_called(name)
  edit entrant = race.entrants.get(name) else fail refusal

  // Even a hand that's refused may show that a turn was unfair.
  is_first = entrant.arrived is none
  if is_first and entrant.seen is not none {
    entrant.measure(reading, @jumps[name])
    entrant.arrived = @now
  }

  if not race.is_open { fail Refusal.not_open }
  if not is_first or was_called { fail Refusal.already_raised }

  // Rule 6.
  [:to(_, :raised(_, _, reaction) | :early(_, _, reaction)), ..] =
    replies else panic("a fair hand was refused")
  expect (reaction.ms() - entrant.elapsed).abs() <= entrant.doubt
  entrant.announced = reaction

  // Rule 7.
  is_early = reaction.ms() < shortest_reaction
  if is_early { race.early.push(name) } else { race.raised.push(name) }
  notice: Notice = if is_early {
    :early(number, name, reaction)
  } else {
    :raised(number, name, reaction)
  }

  [:to(name, notice), :to("kim", notice)]
}

fn Judge.hear_answer(edit self, name: Name, number: Int, text: Str) -> List<Delivery> {
  if number != @races.size or not @is_open() { fail Refusal.not_open }
  if @race().holder != name { fail Refusal.not_your_turn }  // Rules 3 and 4.
  if not replace(edit @race().has_holder_spoken, true) { @turns_spoken.increment(name) }
  [:to_everyone(:answer(number, name, text))]
}

// Whether the right pupil won is judged at the end, once the hands on their way have arrived.
fn Judge.award(edit self, deliveries: [Delivery]) -> List<Delivery> {
  some(:to(_, :ranked(_, names))) = deliveries.first_where(each => each is :to(_, :ranked(_, _)))
    else panic("the teacher gets the ranking")

  edit race = @races[@races.size - 1]
  received = race.waiting().map(hand => hand.name)
  deadline = race.deadline() else panic("no hand is waiting")
  expect names.sorted() == received.sorted()

  // Rules 4 and 5.
  expect race.is_open and race.holder is none
  expect @now <= max(deadline, race.free_since)
  expect @now >= deadline or race.is_settled(Entrant.may_beat)

  race.awards.push(Award { winner: names[0], deadline, received })
  @begin_turn(names)
}

fn Judge.begin_turn(edit self, names: [Name]) -> List<Delivery> {
  @race().holder = names[0]
  @race().has_holder_spoken = false
  [:to("kim", :ranked(@races.size, names)), :to_everyone(:floor(@races.size, names[0]))]
}

// Rule 1 for calls, which covers the called pupil's own hand too.
fn Race.check_calls(self) {
  for call in @calls {
    for hand in call.down.map(name => @entrants[name]) {
      is_in_time = hand.arrived is some(arrived) and arrived < call.deadline
      if is_in_time { expect hand.elapsed + hand.doubt >= call.elapsed }
    }
  }
}

// Rules 1 and 2, for every turn.
pub fn Judge.check_winners(self) {
  for race in @races {
    race.check_calls()
    var unheard = race.entrants.values().filter(hand => not race.early.has(hand.name))
    unheard.retain(hand => not race.was_called(hand.name))
    for Award { winner: name, deadline, received } in race.awards {
      // A hand that would arrive within the limit counts, even if the relay didn't wait for it.
      counted = unheard.filter(hand => {
        received.has(hand.name) or (hand.arrived is some(arrived) and arrived < deadline)
      })

      winner = race.entrants[name]
      close = counted.filter(hand => not counted.any(other => other.may_beat(hand)))
      expect not counted.any(other => other.surely_beats(winner))
      expect close.all(hand => winner.turns_spoken <= hand.turns_spoken)
      unheard.retain(hand => hand.name != name)
    }
  }
}

pub fn Judge.has_heard_every_hand(self) -> Bool { @race().waiting().is_empty() }

pub fn Judge.quickest_reaction(self) -> Int? {
  @race().entrants.filter_map((_, each) => each.arrived.map(_ => each.elapsed)).min()
}

// From a question until its first ranking, only the teacher gets a recap.
pub fn Judge.allows_recap(self, name: Name) -> Bool {
  name == "kim" or not @is_open() or @race().is_ranked()
}
