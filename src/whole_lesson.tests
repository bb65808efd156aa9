// Plays lessons over made-up links, while the judge watches.
import sim { Sim }
import ./judge { Judge, margin, waiting_limit }
import ./lesson { Event, Lesson }
import ./protocol { Name, Notice, Request }
import ./round { Rules }

// All times are in milliseconds, on the relay's clock unless they're in a request.
const question_length = 60_000

// One direction of a link. A line that stalls holds up those behind it, as on TCP.
data Wire { delay: Int, max_stall: Int, last_arrival: Int = 0 }

fn Wire.carry(edit self, sent: Int) -> Int {
  stall = if Sim.below(10) == 0 { Sim.below(@max_stall + 1) } else { 0 }
  @last_arrival = max(@last_arrival, sent + @delay + stall)
  @last_arrival
}

data Home { down: Wire, up: Wire, clock_error: Int }

type Step =
  | reach_home(Name, Notice)
  | press(Name, question: Int)
  | reach_relay(Name, Request, made: Int)

data School {
  lesson: Lesson,
  homes: Map<Name, Home>,
  judge: Judge = Judge(),
  now: Int = 0,
  agenda: List<(Int, Step)> = [],
  first_floor_at: Int? = none,
}

fn random_wire(max_stall: Int) -> Wire {
  Wire { delay: Sim.below(sim.one_of([30, 400, 1200])), max_stall }
}

fn School.new(pupil_count: Size, max_stall: Int) -> School {
  names: List<Name> = List.filled_by(pupil_count, i => Name("pupil{i}"))
  homes = Map.of(names, name => {
    clock_error = Sim.below(2_000_000) - 1_000_000
    (name, Home { down: random_wire(max_stall), up: random_wire(max_stall), clock_error })
  })

  rules = Rules { margin: margin * 1ms, waiting_limit: waiting_limit * 1ms }
  var school = School { lesson: Lesson("kim", names, rules), homes }
  for name in names { school.apply(:joined(name)) }
  school
}

fn School.apply(edit self, event: Event, made: Int = 0) {
  deliveries = @lesson.apply(event, Moment.from_ms(@now))
  @judge.observe(event, made, @now, deliveries)
  for delivery in deliveries {
    match delivery {
      :to(name, notice) => @send_home(name, notice)
      :to_everyone(notice) => {
        @show_teacher(notice)
        for name in @homes.keys() { @send_home(name, notice) }
      }
    }
  }
}

fn School.send_home(edit self, name: Name, notice: Notice) {
  edit home = @homes.get(name) else return
  @agenda.push((home.down.carry(@now), :reach_home(name, notice)))
}

// The teacher moves on as soon as an answer is heard.
fn School.show_teacher(edit self, notice: Notice) {
  if notice is :floor(_, _) and @first_floor_at is none { @first_floor_at = @now }
  if notice is :answer(_, _, _) { @agenda.push((@now, :reach_relay("kim", :next, @now))) }
}

fn School.home(self, name: Name) -> edit Home { @homes.get(name) else panic("no such home") }
fn School.clock(self, name: Name) -> Moment { Moment.from_ms(@now + @home(name).clock_error) }

fn School.send_up(edit self, name: Name, request: Request) {
  arrival = @home(name).up.carry(@now)
  @agenda.push((arrival, :reach_relay(name, request, @now)))
}

fn School.take_step(edit self, step: Step) {
  match step {
    :reach_home(name, :ping(sent)) => @send_up(name, :pong(sent, @clock(name)))
    :reach_home(name, :question(number, _)) => {
      @send_up(name, :seen(number, @clock(name)))
      reaction = 300 + 10 * Sim.below(sim.one_of([12, 200]))
      if Sim.below(4) > 0 { @agenda.push((@now + reaction, :press(name, number))) }
    }
    :reach_home(name, :floor(number, holder)) if holder == name =>
      @send_up(name, :say(number, "56"))
    :reach_home(_, _) => {}
    :press(name, number) => @send_up(name, :hand(number, @clock(name)))
    :reach_relay(name, request, made) => @apply(:requested(name, request), made)
  }
}

fn School.play_question(edit self) {
  @apply(:requested("kim", :ask("What is 7 x 8?")))
  end = @now + question_length
  while @now < end {
    due = @lesson.next_due()?.ms() else panic("the pings have stopped")
    if @agenda.find_min_by(entry => entry.0) is some(at) and @agenda[at].0 <= due {
      (time, step) = @agenda.remove(at)
      @now = time
      @take_step(step)
    } else {
      @now = due
      @apply(:time_passed)
      expect @lesson.next_due() is some(next) and next.ms() > @now
    }
  }
}

type ClassSize = Int where 1 <= it <= 6

test "every turn is fair, over links that stall and clocks that are wrong" (size: ClassSize) {
  var school = School(size, max_stall: sim.one_of([100, 3000]))
  for _ in 0..3 { school.play_question() }
  school.judge.check_winners()
  expect school.judge.has_heard_every_hand()
}

test "on steady links, the floor is given within 250 ms of when it first could be" (
  size: ClassSize,
) {
  var school = School(size, max_stall: 0)
  school.play_question()
  school.judge.check_winners()
  expect school.judge.has_heard_every_hand()

  // Nothing can be decided until a hand that just made the margin would be back from every home.
  quickest = school.judge.quickest_reaction() else return
  given_at = school.first_floor_at else panic("a hand went up")
  round_trips = school.homes.map((_, home) => home.down.delay + home.up.delay)
  expect round_trips.any(trip => given_at <= quickest + margin + trip + 250)
}
