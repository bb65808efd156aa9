// Plays lessons over made-up links, while the judge watches.
import sim { Sim }
import ./judge { Judge, margin, shortest_reaction }
import ./lesson { Event, Lesson }
import ./protocol { Name, Notice, Request }
import ./round { usual_rules }

// All times are in milliseconds, on the relay's clock unless they're in a request.
const question_length = 60_000
const longest_nap = 80_000

// What can go wrong in a lesson, besides links that stall and clocks that are set wrong.
type Trouble =
  | dropped_links
  | latecomers
  | false_starts
  | blurting
  | interruptions
  | calls
  | drift
  | jumps
  | resets
  | long_breaks
  | naps

// One direction of a link. A line that stalls holds up those behind it, as on TCP.
data Wire { delay: Int, max_stall: Int, last_arrival: Int = 0 }

fn Wire.carry(edit self, sent: Int) -> Int {
  stall = if Sim.below(10) == 0 { Sim.below(@max_stall + 1) } else { 0 }
  @last_arrival = max(@last_arrival, sent + @delay + stall)
  @last_arrival
}

// A request, and when the device made it.
data Line { request: Request, made: Int }

// A home's end of its connection is up from `dialing` on, and the relay's once it's `linked`.
type Connection = down | dialing | linked

data Home {
  down: Wire,
  up: Wire,
  clock_error: Int,
  drift: Int = 0,  // In parts per million.
  connection: Connection = :down,
  showing: Int = 0,
  last_seen: Line? = none,
  last_hand: Line? = none,
}

type Step =
  | reach_home(Name, Notice)
  | press(Name, question: Int)
  | blurt(Name)
  | reach_relay(Name, Line)
  | teach(Event)
  | jump(Name, by: Int)
  | drop(Name, outage: Int)
  | notice_drop(Name)
  | dial(Name)
  | sign_in(Name)

fn Step.is_on_link_of(self, home: Name) -> Bool {
  self is :reach_home(name, _) | :reach_relay(name, _) | :sign_in(name) and name == home
}

data School {
  lesson: Lesson,
  homes: Map<Name, Home>,
  troubles: List<Trouble>,
  judge: Judge,
  now: Int = 0,
  agenda: List<(Int, Step)> = [],
  backlog: Deque<Request> = Deque(),  // The teacher's requests, which wait behind her call.
  first_floor_at: Int? = none,
}

fn random_wire(max_stall: Int) -> Wire {
  Wire { delay: Sim.below(sim.one_of([30, 400, 1200])), max_stall }
}

fn School.new(pupil_count: Size, max_stall: Int, troubles: [Trouble] = []) -> School {
  names: List<Name> = List.filled_by(pupil_count, i => Name("pupil{i}"))
  homes = Map.of(names, name => {
    clock_error = Sim.below(2_000_000) - 1_000_000
    (name, Home { down: random_wire(max_stall), up: random_wire(max_stall), clock_error })
  })

  // The first question is asked at 0.
  started = -sim.one_of([0, 60_000, 60_001, 600_000])
  lesson = Lesson("kim", names, usual_rules, Moment.from_ms(started))
  var school = School { lesson, homes, troubles, judge: Judge(names, started) }
  for name in names {
    if school.has_trouble(:drift) { school.home(name).drift = Sim.below(1001) - 500 }
    if school.has_trouble(:latecomers) {
      school.plan(Sim.below(4000), :dial(name))
    } else {
      school.sign_in(name)
    }
  }

  school
}

// Whether this trouble strikes just now.
fn School.has_trouble(self, trouble: Trouble) -> Bool {
  @troubles.has(trouble) and Sim.below(3) == 0
}

fn School.plan(edit self, delay: Int, take step: Step) { @agenda.push((@now + delay, step)) }

fn School.apply(edit self, event: Event, made: Int = 0) {
  deliveries = @lesson.apply(event, Moment.from_ms(@now))
  @judge.observe(event, made, @now, deliveries)
  expect @lesson.has_waiting_call() == @judge.has_waiting_call()
  if event is :requested(name, _) { expect @lesson.may_recap(name) == @judge.allows_recap(name) }

  for delivery in deliveries {
    match delivery {
      :to(name, notice) => @send_home(name, notice)
      :to_everyone(notice) => {
        @show_teacher(notice)
        for name in @homes.keys() { @send_home(name, notice) }
      }
    }
  }
}

fn School.send_home(edit self, name: Name, notice: Notice) {
  edit home = @homes.get(name) else return
  if home.connection is :linked {
    @agenda.push((home.down.carry(@now), :reach_home(name, notice)))
  }
}

// The teacher moves on as soon as an answer is heard.
fn School.show_teacher(edit self, notice: Notice) {
  if notice is :floor(_, _) and @first_floor_at is none { @first_floor_at = @now }
  if notice is :answer(_, _, _) { @plan(0, :teach(:requested("kim", :next))) }
}

fn School.home(self, name: Name) -> edit Home { @homes.get(name) else panic("no such home") }

fn School.clock(self, name: Name) -> Moment {
  Home { clock_error, drift, .. } = @home(name)
  Moment.from_ms(@now + clock_error + @now * drift / 1_000_000)
}

fn School.send_up(edit self, name: Name, line: Line) {
  edit home = @homes.get(name) else panic("no such home")
  if home.connection is not :down {
    @agenda.push((home.up.carry(@now), :reach_relay(name, line)))
  }
}

fn School.line(self, take request: Request) -> Line { Line { request, made: @now } }

fn School.take_step(edit self, step: Step) {
  match step {
    :reach_home(name, :ping(sent)) => @send_up(name, @line(:pong(sent, @clock(name))))
    :reach_home(name, :question(number, _)) => @show_question(name, number)
    :reach_home(name, :floor(number, holder)) if holder == name => {
      @send_up(name, @line(:say(number, "56")))
    }
    :reach_home(_, _) => {}
    :press(name, number) => @press(name, number)
    :blurt(name) => {
      answer = Request.say(@home(name).showing, "Me, me!")
      @send_up(name, @line(sim.one_of([
        answer,
        answer,
        :tell("It's 56."),
        :call(name),
        :next,
        :close,
      ])))
    }
    :reach_relay(name, line) => @apply(:requested(name, line.request), line.made)
    :teach(:requested(_, request)) => @backlog.push_back(request)
    :teach(event) => @apply(event)
    :jump(name, size) => {
      @home(name).clock_error += size
      @judge.note_jump(name, @now, size)
    }
    :drop(name, outage) => @drop_link(name, outage)
    :notice_drop(name) => {
      if @home(name).connection is not :linked and @judge.is_present(name) { @apply(:left(name)) }
    }
    :dial(name) => @dial(name)
    :sign_in(name) => @sign_in(name)
  }
}

fn School.show_question(edit self, name: Name, number: Int) {
  if replace(edit @home(name).showing, number) == number { return }
  line = @line(:seen(number, @clock(name)))
  @home(name).last_seen = line
  @send_up(name, line)

  reaction = if @has_trouble(:false_starts) {
    sim.one_of([Sim.below(300), shortest_reaction - Sim.below(2)])
  } else {
    300 + 10 * Sim.below(sim.one_of([12, 200]))
  }

  // A teacher who calls on pupils has a class that's slow to volunteer.
  is_shy = @has_trouble(:calls)
  if not is_shy and Sim.below(4) > 0 { @plan(reaction, :press(name, number)) }
}

fn School.press(edit self, name: Name, number: Int) {
  if @home(name).showing != number { return }
  line = @line(:hand(number, @clock(name)))
  @home(name).last_hand = line
  @send_up(name, line)
}

// Whatever is on the link is lost. The relay may not notice before the home is back.
fn School.drop_link(edit self, name: Name, outage: Int) {
  if replace(edit @home(name).connection, :down) is :down { return }
  @agenda.retain(((_, step)) => not step.is_on_link_of(name))
  @plan(Sim.below(sim.one_of([1, 5000])), :notice_drop(name))
  @plan(outage, :dial(name))
}

// The device repeats its last SEEN and HAND, as PROTOCOL.md says that it should.
fn School.dial(edit self, name: Name) {
  edit home = @homes.get(name) else panic("no such home")
  home.connection = :dialing
  @agenda.push((home.up.carry(@now), :sign_in(name)))
  repeats = [home.last_seen, home.last_hand].filter_map(line => line)
  for line in repeats { @send_up(name, line) }
}

fn School.sign_in(edit self, name: Name) {
  @home(name).connection = :linked
  @apply(:joined(name))
}

// Trouble comes while the hands are racing, or just as the next question is asked.
fn School.plan_troubles(edit self) {
  for name in @homes.keys() {
    while @has_trouble(:dropped_links) {
      delay = sim.one_of([Sim.below(5000), question_length - Sim.below(2000)])
      @plan(delay, :drop(name, outage: Sim.below(sim.one_of([500, 6000]))))
    }

    while @has_trouble(:jumps) {
      size = sim.one_of([Sim.below(2000), 3_600_000]) * sim.one_of([-1, 1])
      @plan(Sim.below(4000), :jump(name, size))
    }

    if @has_trouble(:resets) {
      days = (1 + Sim.below(10_000)) * sim.one_of([-1, 1])
      @plan(question_length - Sim.below(sim.one_of([500, 12_000])), :jump(name, days * 86_400_000))
    }

    while @has_trouble(:blurting) { @plan(Sim.below(5000), :blurt(name)) }
  }

  while @has_trouble(:interruptions) {
    request = sim.one_of([Request.ask("And 8 x 8?"), :close, :next, :tell("Think hard."), :roll])
    @plan(Sim.below(4000), :teach(:requested("kim", request)))
  }

  // The teacher calls on anyone, as the hands race or after they've all had their turns.
  for _ in 0..12 {
    if not @has_trouble(:calls) { continue }
    name = sim.one_of(@homes.keys() + ["kim", "stranger"])
    @plan(Sim.below(sim.one_of([500, 4000, 20_000])), :teach(:requested("kim", :call(name))))
  }

  if @has_trouble(:dropped_links) {
    delay = Sim.below(5000)
    for event in [Event.left("kim"), :joined("kim")] { @plan(delay, :teach(event)) }
  }
}

fn School.run_for(edit self, length: Int) {
  end = @now + length
  while @now < end {
    due = @lesson.next_due()?.ms()
    if @homes.any((name, _) => @judge.is_present(name)) { expect due is not none }
    until = min(due else end, end)
    if @agenda.find_min_by(entry => entry.0) is some(at) and @agenda[at].0 <= until {
      (time, step) = @agenda.remove(at)
      @now = time
      @take_step(step)
    } else {
      @now = until
      @apply(:time_passed)
      expect (@lesson.next_due()?.ms() else Int.max_value()) > @now
    }

    while not @lesson.has_waiting_call() and @backlog.pop_front() is some(request) {
      @apply(:requested("kim", request))
    }
  }
}

// Every home hangs up for an hour, and is back just before or after the next question is asked.
fn School.take_break(edit self) {
  for name in @homes.keys() { @drop_link(name, outage: 3_598_000 + Sim.below(3000)) }
  @run_for(3_600_000)
}

// Some devices sleep through the asking of the next question, and their clocks lose over a minute.
// The relay may not have noticed by then that their links have dropped.
fn School.begin_naps(edit self) {
  for name in @homes.keys() {
    if not @has_trouble(:naps) { continue }
    outage = 62_000 + Sim.below(longest_nap - 62_000)
    @drop_link(name, outage)
    @plan(outage - 1, :jump(name, -60_000 - Sim.below(outage - 60_000)))
  }

  @run_for(Sim.below(2000))
}

fn School.play_question(edit self) {
  if @has_trouble(:long_breaks) { @take_break() }
  has_naps = @troubles.has(:naps)
  if has_naps { @begin_naps() }
  @plan_troubles()
  @apply(:requested("kim", :ask("What is 7 x 8?")))
  @run_for(question_length + if has_naps { longest_nap } else { 0 })

  // Unless the teacher cuts it short, a question lasts long enough for everyone to have a turn.
  if not @troubles.has(:interruptions) { expect @judge.has_heard_every_hand() }
  @apply(:requested("kim", :roll))
}

type ClassSize = Int where 1 <= it <= 6

test "every turn is fair, over links that stall and clocks that are wrong" (size: ClassSize) {
  var school = School(size, max_stall: sim.one_of([100, 3000]))
  for _ in 0..3 { school.play_question() }
  school.judge.check_winners()
}

test "on steady links, the floor is given within 250 ms of when it first could be" (
  size: ClassSize,
) {
  var school = School(size, max_stall: 0)
  school.play_question()
  school.judge.check_winners()

  // Nothing can be decided until a hand that just made the margin would be back from every home.
  quickest = school.judge.quickest_reaction() else return
  given_at = school.first_floor_at else panic("a hand went up")
  round_trips = school.homes.map((_, home) => home.down.delay + home.up.delay)
  expect round_trips.any(trip => given_at <= quickest + margin + trip + 250)
}

fn play_lesson(size: ClassSize, troubles: [Trouble]) {
  var school = School(size, max_stall: sim.one_of([0, 100, 3000]), troubles)
  for _ in 0..3 { school.play_question() }
  school.judge.check_winners()
}

test "every rule holds when links drop and come back, and pupils join late" (size: ClassSize) {
  play_lesson(size, [:dropped_links, :latecomers])
}

test "every rule holds when pupils start early, even if they then reconnect" (size: ClassSize) {
  play_lesson(size, [:false_starts, :dropped_links])
}

test "every rule holds when pupils blurt, and the teacher interrupts the race" (size: ClassSize) {
  play_lesson(size, [:blurting, :interruptions])
}

test "every rule holds when the teacher calls on pupils, whoever and whenever" (size: ClassSize) {
  play_lesson(size, [:calls, :false_starts, :dropped_links, :latecomers])
}

test "every rule holds when clocks drift, even through a long break" (size: ClassSize) {
  play_lesson(size, [:drift, :long_breaks])
}

test "a clock that jumps skews a reaction no more than NOTES.md allows" (size: ClassSize) {
  play_lesson(size, [:jumps])
}

test "every rule holds exactly when clocks are reset between questions" (size: ClassSize) {
  play_lesson(size, [:resets, :dropped_links])
}

test "every rule holds exactly when devices sleep until after the question" (size: ClassSize) {
  play_lesson(size, [:naps])
}

test "every rule holds when troubles come together" (size: ClassSize) {
  play_lesson(size, Trouble.all.filter(_ => Sim.below(4) > 0))
}
