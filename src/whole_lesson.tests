// Plays lessons over made-up links, and judges them by what really happened in each home. The judge
// is written from the spec, and shares no code with the relay.
import sim { Sim }
import ./lesson { Event, Lesson }
import ./protocol { Name, Notice, Request }
import ./round { Rules }

// All times are in milliseconds, on the relay's clock unless they're in a request.
const margin = 50
const waiting_limit = 3000
const question_length = 60_000

// One direction of a link. A line that stalls holds up those behind it, as on TCP.
data Wire { delay: Int, max_stall: Int, last_arrival: Int = 0 }

fn Wire.carry(edit self, sent: Int) -> Int {
  stall = if Sim.below(10) == 0 { Sim.below(@max_stall + 1) } else { 0 }
  @last_arrival = max(@last_arrival, sent + @delay + stall)
  @last_arrival
}

data Home { down: Wire, up: Wire, clock_error: Int, turns_spoken: Int = 0 }
data TrueHand { name: Name, reaction: Int, turns_spoken: Int, arrived: Int }

// `received` is whose hands the relay had by the time that it gave the floor.
data Award { winner: Name, at: Int, free_since: Int, received: List<Name> }

type Step = reach_home(Name, Notice) | press(Name, reaction: Int) | reach_relay(Name, Request)

data School {
  lesson: Lesson,
  homes: Map<Name, Home>,
  now: Int = 0,
  agenda: List<(Int, Step)> = [],
  question: Int = 0,
  free_since: Int? = none,
  hands: List<TrueHand> = [],
  received: List<Name> = [],
  awards: List<Award> = [],
}

fn random_wire(max_stall: Int) -> Wire {
  Wire { delay: Sim.below(sim.one_of([30, 400, 1200])), max_stall }
}

fn School.new(pupil_count: Size, max_stall: Int) -> School {
  names: List<Name> = List.filled_by(pupil_count, i => Name("pupil{i}"))
  homes = Map.of(names, name => {
    clock_error = Sim.below(2_000_000) - 1_000_000
    (name, Home { down: random_wire(max_stall), up: random_wire(max_stall), clock_error })
  })

  rules = Rules { margin: margin * 1ms, waiting_limit: waiting_limit * 1ms }
  var school = School { lesson: Lesson("kim", names, rules), homes }
  for name in names { school.apply(:joined(name)) }
  school
}

fn School.apply(edit self, event: Event) {
  for delivery in @lesson.apply(event, Moment.from_ms(@now)) {
    match delivery {
      :to(name, notice) => @send_home(name, notice)
      :to_everyone(notice) => {
        @observe(notice)
        for name in @homes.keys() { @send_home(name, notice) }
      }
    }
  }
}

fn School.send_home(edit self, name: Name, notice: Notice) {
  expect notice is not :refused(_)
  edit home = @homes.get(name) else return
  @agenda.push((home.down.carry(@now), :reach_home(name, notice)))
}

// The teacher moves on as soon as an answer is heard.
fn School.observe(edit self, notice: Notice) {
  match notice {
    :question(_, _) | :free(_) => @free_since = @now
    :floor(_, winner) => {
      free_since = @free_since.take() else panic("two pupils hold the floor")
      @awards.push(Award { winner, at: @now, free_since, received: @received })
    }
    :answer(_, _, _) => @agenda.push((@now, :reach_relay("kim", :next)))
    else => {}
  }
}

fn School.home(self, name: Name) -> edit Home { @homes.get(name) else panic("no such home") }
fn School.clock(self, name: Name) -> Moment { Moment.from_ms(@now + @home(name).clock_error) }

// Returns when the request will arrive.
fn School.send_up(edit self, name: Name, request: Request) -> Int {
  arrival = @home(name).up.carry(@now)
  @agenda.push((arrival, :reach_relay(name, request)))
  arrival
}

fn School.take_step(edit self, step: Step) {
  match step {
    :reach_home(name, :ping(sent)) => _ = @send_up(name, :pong(sent, @clock(name)))
    :reach_home(name, :question(number, _)) => {
      _ = @send_up(name, :seen(number, @clock(name)))
      reaction = 300 + 10 * Sim.below(sim.one_of([12, 200]))
      if Sim.below(4) > 0 { @agenda.push((@now + reaction, :press(name, reaction))) }
    }
    :reach_home(name, :floor(number, holder)) if holder == name => {
      @home(name).turns_spoken += 1
      _ = @send_up(name, :say(number, "56"))
    }
    :reach_home(_, _) => {}
    :press(name, reaction) => {
      arrived = @send_up(name, :hand(@question, @clock(name)))
      @hands.push(TrueHand { name, reaction, turns_spoken: @home(name).turns_spoken, arrived })
    }
    :reach_relay(name, request) => {
      if request is :hand(_, _) { @received.push(name) }
      @apply(:requested(name, request))
    }
  }
}

fn School.play_question(edit self) {
  self = School { ..self, question: @question + 1, hands: [], received: [], awards: [] }
  @apply(:requested("kim", :ask("What is 7 x 8?")))
  end = @now + question_length
  while @now < end {
    due = @lesson.next_due()?.ms() else panic("the pings have stopped")
    if @agenda.find_min_by(entry => entry.0) is some(at) and @agenda[at].0 <= due {
      (time, step) = @agenda.remove(at)
      @now = time
      @take_step(step)
    } else {
      @now = due
      @apply(:time_passed)
      expect @lesson.next_due() is some(next) and next.ms() > @now
    }
  }
}

fn School.judge(self) {
  var unheard = copy @hands
  for award in @awards {
    deadline = (unheard.map(hand => hand.arrived).min() else panic("no hand")) + waiting_limit
    expect award.at <= max(deadline, award.free_since)

    // A hand that would arrive within the limit counts, even if the relay didn't wait for it.
    counted = unheard.filter(hand => hand.arrived < deadline or award.received.has(hand.name))
    close = counted.filter(hand => counted.all(other => hand.reaction - other.reaction <= margin))
    winner = close.first_where(hand => hand.name == award.winner) else panic("a quicker hand lost")
    expect close.all(hand => winner.turns_spoken <= hand.turns_spoken)
    unheard.retain(hand => hand.name != award.winner)
  }

  expect unheard.is_empty()
}

type ClassSize = Int where 1 <= it <= 6

test "every turn is fair, over links that stall and clocks that are wrong" (size: ClassSize) {
  var school = School(size, max_stall: sim.one_of([100, 3000]))
  for _ in 0..3 {
    school.play_question()
    school.judge()
  }
}

test "on steady links, the floor is given within 250 ms of when it first could be" (
  size: ClassSize,
) {
  var school = School(size, max_stall: 0)
  school.play_question()
  school.judge()

  // Nothing can be decided until a hand that just made the margin would be back from every home.
  quickest = school.hands.map(hand => hand.reaction).min() else return
  round_trips = school.homes.map((_, home) => home.down.delay + home.up.delay)
  expect round_trips.any(trip => school.awards[0].at <= quickest + margin + trip + 250)
}
