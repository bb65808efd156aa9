// The classroom. It takes requests and the time, and returns what to tell whom. It never waits or
// reads a clock, so a test can play a whole lesson through it.
import ./link { Link, Stamp }
import ./protocol { Name, Notice, Refusal, Request, Role }

const ping_interval = 1s

pub type Delivery = to(Name, Notice) | to_everyone(Notice)

// This outlasts a pupil's connections, so a dropped link loses nothing.
data Pupil {
  is_here: Bool = false,
  link: Link = Link(),
  last_ping: Moment = Moment.epoch(),
  turns_spoken: Int = 0,
}

pub type Lesson { teacher: Name, pupils: Map<Name, Pupil> }

// `names` is everyone who may join.
pub fn Lesson.new(teacher: Name, names: [Name]) -> Lesson {
  pupils = Map.of(names.filter(name => name != teacher).sorted(), name => (name, Pupil {}))
  Lesson { teacher, pupils }
}

pub fn Lesson.role(self, name: Name) -> Role {
  if name == @teacher { :teacher } else { :pupil }
}

fn Lesson.pupil(self, name: Name) -> edit Pupil {
  @pupils.get(name) else panic("only the class can sign in")
}

// ## Coming and going

pub fn Lesson.join(edit self, name: Name, now: Moment) -> List<Delivery> {
  var deliveries: List<Delivery> = [:to(name, :welcome(name, @role(name)))]
  if @role(name) is :pupil {
    @pupil(name).is_here = true
    deliveries.append([:to(@teacher, :joined(name)), @ping(name, now)])
  }

  deliveries
}

pub fn Lesson.leave(edit self, name: Name) -> List<Delivery> {
  if @role(name) is :teacher { return [] }
  @pupil(name).is_here = false
  [:to(@teacher, :left(name))]
}

// ## Requests

pub fn Lesson.handle(edit self, name: Name, request: Request, now: Moment) -> List<Delivery> {
  match (@role(name), request) {
    (:teacher, :roll) => @call_roll()
    (:pupil, :pong(sent, home)) => @record_pong(name, sent, Stamp { home, arrived: now })
    else => fail Refusal.not_allowed
  }
}

fn Lesson.call_roll(self) -> List<Delivery> {
  entries = @pupils.map((name, pupil) => {
    Notice.pupil(name, pupil.is_here, pupil.turns_spoken, pupil.link.estimate())
  })

  (entries + [:end_of_roll]).map(notice => Delivery.to(@teacher, notice))
}

fn Lesson.record_pong(edit self, name: Name, sent: Moment, stamp: Stamp) -> List<Delivery> {
  if sent > @pupil(name).last_ping { fail Refusal.no_such_ping }
  @pupil(name).link.record_round_trip(sent, stamp)
  []
}

// ## The passing of time

// Does whatever is due. Call it after every other change, and at `next_due`.
pub fn Lesson.advance(edit self, now: Moment) -> List<Delivery> {
  var deliveries = List<Delivery>()
  for name in @pupils.keys() {
    if @next_ping(name) is some(due) and due <= now { deliveries.push(@ping(name, now)) }
  }

  deliveries
}

pub fn Lesson.next_due(self) -> Moment? { @pupils.filter_map((name, _) => @next_ping(name)).min() }

fn Lesson.next_ping(self, name: Name) -> Moment? {
  pupil = @pupil(name)
  if not pupil.is_here { return none }
  pupil.last_ping + ping_interval
}

fn Lesson.ping(edit self, name: Name, now: Moment) -> Delivery {
  @pupil(name).last_ping = now
  :to(name, :ping(now))
}
