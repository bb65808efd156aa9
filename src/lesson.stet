// The classroom. It takes events and the time, and returns what to tell whom. It never waits or
// reads a clock, so a test can play a whole lesson through it.
part lesson_terms

import ./link { Link, Stamp }
import ./protocol { Name, Notice, Refusal, Request, Role }
import ./ranking { Hand }
import ./round { Call, Contest, Round, Rules }

const ping_interval = 1s

// Pupils who are racing for the floor are pinged more often. Then, if the quickest hand comes over
// a slow link, word from the other slow links is already close behind it.
const racing_ping_interval = 250ms

// A ping that gets home just before a cutoff costs another round trip, so aim this far past it.
const aim_allowance = 20ms

// A pupil who left no longer ago than this may just be reconnecting, so a question waits for them.
const time_to_reconnect = 1m

// Without a quota, one pupil could flood the whole class off its links.
const max_lines_per_turn = 100

pub type Event = joined(Name) | left(Name) | requested(Name, Request) | time_passed
pub type Delivery = to(Name, Notice) | to_everyone(Notice)

// This outlasts a pupil's connections, so a dropped link loses nothing.
data Pupil {
  is_here: Bool = false,
  left_at: Moment,  // Or when the relay started, since a restart cuts everyone off.
  link: Link = Link(),
  last_ping: Moment = Moment.epoch(),
  turns_spoken: Int = 0,
}

fn Pupil.is_expected(self, now: Moment) -> Bool { @is_here or now - @left_at <= time_to_reconnect }

data Question {
  number: Int,
  text: Text,
  asked: Moment,
  sent_late: Map<Name, Moment> = Map(),  // When it was first sent to each home that was away.
  seen: Map<Name, Stamp> = Map(),        // When it first appeared at each home.
  round: Round,
  lines_said: Map<Name, Size> = Map(),
}

fn Question.first_sent(self, name: Name) -> Moment { @sent_late.get(name) else @asked }

pub type Lesson {
  teacher: Name,
  rules: Rules,
  pub readonly started: Moment,
  pupils: Map<Name, Pupil>,
  last_number: Int,
  question: Question? = none,
}
  // Every question is judged by the rules that were set.
  claim if @question is some(question) { question.round.rules == @rules }

// `names` is everyone who may join. The questions are numbered on from `last_number`, and `turns`
// has the counts from earlier lessons.
pub fn Lesson.new(
  teacher: Name,
  names: [Name],
  rules: Rules,
  started: Moment,
  last_number: Int = 0,
  turns: Map<Text, Int> = Map(),
) -> Lesson {
  claim result.rules == rules and result.teacher == teacher and result.question is none
  claim every name, pupil in result.pupils { pupil.turns_spoken == (turns.get(name) else 0) }
  claim every name, _ in result.pupils {
    every error: Duration { result.has_steady_clock(name, error) }
  }

  // Each pupil has just left, so the first minute's questions wait for them.
  claim every name in names {
    if name != teacher { result.left_at(name) == started }
  }

  pupils = Map.of(names.filter(name => name != teacher).sorted(), name => {
    (name, Pupil { left_at: started, turns_spoken: turns.get(name) else 0 })
  })

  Lesson { teacher, rules, started, pupils, last_number }
}

pub fn Lesson.role(self, name: Name) -> Role {
  if name == @teacher { :teacher } else { :pupil }
}

// Each pupil's count of turns.
pub fn Lesson.turns(self) -> Map<Text, Int> {
  claim every name: Text { result.get(name) == @turns_spoken(name) }

  var turns = Map<Text, Int>()
  for name, pupil in @pupils { turns[name] = pupil.turns_spoken }
  turns
}

// Between a question and its first ranking, only the teacher may look at the record.
pub fn Lesson.may_recap(self, name: Name) -> Bool {
  claim result == (name == @teacher or @question is none or @question?.round.turns.size != 0)

  name == @teacher or not @awaits_ranking()
}

// The teacher's next request has to wait until her call has had its reply.
pub fn Lesson.has_waiting_call(self) -> Bool { @question?.round.call is not none }

fn Lesson.awaits_ranking(self) -> Bool {
  @question is some(question) and not question.round.is_ranked()
}

fn Lesson.pupil(self, name: Name) -> edit Pupil {
  @pupils.get(name) else panic("only the class can sign in")
}

// Every change to a lesson goes through here.
pub fn Lesson.apply(edit self, event: Event, now: Moment) -> List<Delivery> {
  claim @rules == old @rules and @teacher == old @teacher

  // **Silence.** Whatever happens, only speech that may be heard is passed on.
  claim every delivery in result { (old self).may_be_heard(delivery) }

  // Speech is what its speaker has just said, so nobody can speak under another's name.
  claim every delivery in result {
    if delivery.notice() is :answer(number, speaker, text) {
      event == :requested(speaker, :say(number, text))
    }
  }

  claim every delivery in result {
    if delivery.notice() is :remark(text) { event == :requested(old @teacher, :tell(text)) }
  }

  // Nobody is told any speech in private, where the record would miss it.
  claim every delivery in result {
    if delivery.is_speech() { delivery is :to_everyone(_) }
  }

  // The holder's words do reach the class.
  claim (old self).passes_on_answer(event, result)

  // **The floor.** Whoever is named in FLOOR, or first in RANKED, holds the floor.
  claim every delivery in result { @agrees_on_floor(delivery) }

  // Everyone is told of a new holder, and only the teacher can end their turn.
  claim @announces_holder(old self, result)
  claim if (old self).holder() is not none and not (old self).moves_on(event) {
    @holder() == (old self).holder()
  }

  // **Calls.** A call waits for just as long as a quicker hand could be on its way, up to the
  // limit, and is then granted unless there has been a reason to refuse it.
  claim if (old self).call_to_settle(event, now) is some(call) {
    @settles(call, old self, now, result)
  } else {
    @waiting_call() is none
  }

  claim @records_calls(old self, event, now)

  // Nobody else gets the floor without raising a hand.
  claim @has_rightful_holder(old self)

  // **Waiting.** No hand is left waiting for a floor that's due, and none gets it before then.
  claim not @is_floor_due(now)
  claim @dates_turn(old self, now)

  // **Timing.** What's ranked is what each home sent.
  claim @records_late_sendings(old self, event, now)
  claim @records_sightings(old self, event, now)
  claim @records_hands_down(old self, event, now)
  claim @records_hands(old self, event, now)

  // **Wrong clocks.** However a steady clock is set, and whatever the link does, its pupil is
  // ranked by their true reaction.
  claim @keeps_clocks_steady(old self, event, now)
  claim @ranks_true_reactions(old self, event, now)

  // **Coming and going.** A dropped link changes neither who is waited for, nor a count of turns.
  claim @records_presence(old self, event, now)
  claim @records_entrants(old self, event, now)
  claim @records_turns(old self, event)

  replies = @respond(event, now)
  replies + @advance(now)
}

// Acts on the event itself. `apply` is too large to prove in one piece, so this and `advance`
// repeat those of its claims that the prover can't work out from their code, or only by a long
// search. A new claim belongs on `apply`, and needs a copy here only if its proof fails or is slow.
fn Lesson.respond(edit self, event: Event, now: Moment) -> List<Delivery> {
  claim every delivery in result { (old self).may_be_heard(delivery) }
  claim @holder() == (old self).holder() or (@holder() is none and (old self).moves_on(event))
  claim @records_hands_down(old self, event, now)
  claim @records_hands(old self, event, now)
  claim @keeps_clocks_steady(old self, event, now)
  claim @records_presence(old self, event, now)
  claim @records_entrants(old self, event, now)
  claim @records_turns(old self, event)
  claim @waiting_call() == (old self).call_to_settle(event, now)
  claim every name: Text {
    @was_called(name) == ((old self).was_called(name) and not (old self).ends_question(event))
  }

  claim every delivery in result {
    if delivery.notice() is :answer(number, speaker, text) {
      event == :requested(speaker, :say(number, text))
    }
  }

  match event {
    :joined(name) => @join(name, now)
    :left(name) => @leave(name, now)
    :requested(name, request) => @handle(name, request, now) catch refusal {
      [:to(name, :refused(refusal))]
    }
    :time_passed => []
  }
}

// The words of a pupil who doesn't hold the floor make no difference to what anyone is sent, or to
// anything that the lesson keeps. So they can't leak through a refusal, or later on.
pub fn forgets_blurts(
  lesson: Lesson,
  name: Name,
  number: Int,
  words: (Text, Text),
  now: Moment,
) -> ProofOnly<Bool> fails nothing {
  claim result

  var one = copy lesson, other = copy lesson
  sent = one.apply(:requested(name, :say(number, words.0)), now)
  other_sent = other.apply(:requested(name, :say(number, words.1)), now)
  proof_only(lesson.holder() == (number, name) or (sent == other_sent and identical(one, other)))
}

// ## Coming and going

fn Lesson.join(edit self, name: Name, now: Moment) -> List<Delivery> {
  var deliveries: List<Delivery> = [:to(name, :welcome(name, @role(name)))]
  if @role(name) is :teacher { return deliveries + @repeat_question(name) }

  edit pupil = @pupils.get(name) else panic("only the class can sign in")
  if edit @question is some(question) {
    if not pupil.is_here and pupil.left_at < question.asked { question.sent_late[name] = now }
    question.round.enter(name)
  }

  pupil.is_here = true

  // The ping goes ahead of the question, so that if the device has slept, its pong shows that
  // before its SEEN arrives. The question may have been sent already, down a link that had died.
  deliveries.push(@ping(name, now))
  deliveries + @repeat_question(name) + [:to(@teacher, :joined(name))]
}

// What someone who joins needs to know about the open question.
fn Lesson.repeat_question(self, name: Name) -> List<Delivery> {
  claim every delivery in result { not delivery.is_speech() and @agrees_on_floor(delivery) }

  Question { number, text, round, .. } = @question else return []
  var notices: List<Notice> = [:question(number, text)]
  for hand in round.waiting + round.false_starts {
    if name == @teacher or name == hand.name {
      notices.push(@notice_of_hand(number, hand.name, hand.reaction))
    }
  }

  if round.floor is some(holder) { notices.push(:floor(number, holder)) }
  notices.map(notice => Delivery.to(name, notice))
}

// A pupil whose link drops keeps their hand or their turn, and is still waited for.
fn Lesson.leave(edit self, name: Name, now: Moment) -> List<Delivery> {
  if @role(name) is :teacher { return [] }
  @pupil(name).is_here = false
  @pupil(name).left_at = now
  [:to(@teacher, :left(name))]
}

// ## Requests

// A refusal doesn't undo edits, so each request makes all of its checks first.
fn Lesson.handle(edit self, name: Name, request: Request, now: Moment) -> List<Delivery> {
  match (@role(name), request) {
    (:teacher, :ask(text)) => @ask(text, now)
    (:teacher, :tell(text)) => @tell(text)
    (:teacher, :call(pupil)) => @begin_call(pupil, now)
    (:teacher, :next) => @end_turn()
    (:teacher, :close) => @close_question()
    (:teacher, :roll) => @call_roll()
    (:pupil, :pong(sent, home)) => @record_pong(name, sent, Stamp { home, arrived: now })
    (:pupil, :seen(number, home)) => @record_seen(name, number, Stamp { home, arrived: now })
    (:pupil, :hand(number, home)) => @raise_hand(name, number, Stamp { home, arrived: now })
    (:pupil, :say(number, text)) => @say(name, number, text)
    else => fail Refusal.not_allowed
  }
}

fn Lesson.ask(edit self, text: Str, now: Moment) -> List<Delivery> {
  @last_number += 1
  @question = Question { number: @last_number, text, asked: now, round: @new_round(now) }
  [:to_everyone(:question(@last_number, text))]
}

fn Lesson.new_round(self, now: Moment) -> Round {
  // Without this, `respond`'s proof needs a long search.
  claim every name: Text {
    result.thinking.get(name) == if @was_here_lately(name, now) { some(0s) } else { none }
  }

  var round = Round(@rules)
  for name, pupil in @pupils {
    if pupil.is_expected(now) { round.enter(name) }
  }

  round
}

// The relay can't tell a remark from an answer, so the teacher waits for the ranking too.
fn Lesson.tell(self, text: Str) -> List<Delivery> {
  if @awaits_ranking() { fail Refusal.not_ranked }
  [:to_everyone(:remark(text))]
}

// `advance` replies, either at once or when the wait is over.
fn Lesson.begin_call(edit self, name: Name, now: Moment) -> List<Delivery> {
  claim if fails { identical(self, old self) }

  edit question = @question else fail Refusal.not_open
  question.round.begin_call(name, elapsed: now - question.asked, now)
  []
}

fn Lesson.end_turn(edit self) -> List<Delivery> {
  edit question = @question else fail Refusal.not_open
  if question.round.floor is none { fail Refusal.floor_is_free }
  question.round.end_turn()
  [:to_everyone(:free(question.number))]
}

fn Lesson.close_question(edit self) -> List<Delivery> {
  question = @question.take() else fail Refusal.not_open
  [:to_everyone(:closed(question.number))]
}

fn Lesson.call_roll(self) -> List<Delivery> {
  entries = @pupils.map((name, pupil) => {
    Notice.pupil(name, pupil.is_here, pupil.turns_spoken, pupil.link.estimate())
  })

  (entries + [:end_of_roll]).map(notice => Delivery.to(@teacher, notice))
}

fn Lesson.record_pong(edit self, name: Name, sent: Moment, stamp: Stamp) -> List<Delivery> {
  if sent > @pupil(name).last_ping { fail Refusal.no_such_ping }
  edit link = @pupil(name).link
  link.record_round_trip(sent, stamp)

  // A home's lines arrive in order, so any hand that went up before this stamp is here already.
  if edit @question is some(question) and question.seen.get(name) is some(seen) {
    question.round.record_hand_down(name, link.elapsed(seen, stamp))
  }

  []
}

// A device sends SEEN by itself, so one that's stale or repeated isn't an error.
fn Lesson.record_seen(edit self, name: Name, number: Int, stamp: Stamp) -> List<Delivery> {
  edit question = @question else return []
  if question.number != number or question.seen.has(name) { return [] }
  question.seen[name] = stamp
  (asked, sent) = (question.asked, question.first_sent(name))
  @pupil(name).link.record_sighting(asked, sent, stamp)
  []
}

fn Lesson.raise_hand(edit self, name: Name, number: Int, stamp: Stamp) -> List<Delivery> {
  edit question = @question else fail Refusal.not_open
  if question.number != number { fail Refusal.not_open }
  if question.round.has_used_hand(name) { fail Refusal.already_raised }
  seen = question.seen.get(name) else fail Refusal.not_seen
  if not question.round.thinking.has(name) { fail Refusal.joined_late }

  edit pupil = @pupils.get(name) else panic("only pupils compete")
  pupil.link.record_stamp(stamp)

  // allow(slow-guard): a question has at most one turn for each pupil.
  reaction = question.round.raise(Hand {
    name,
    reaction: pupil.link.elapsed(seen, stamp),
    turns_spoken: pupil.turns_spoken,
    arrived: stamp.arrived,
  })

  notice = @notice_of_hand(number, name, reaction)
  [:to(name, notice), :to(@teacher, notice)]
}

fn Lesson.notice_of_hand(self, number: Int, name: Name, reaction: Duration) -> Notice {
  if @rules.is_false_start(reaction) {
    :early(number, name, reaction)
  } else {
    :raised(number, name, reaction)
  }
}

fn Lesson.say(edit self, name: Name, number: Int, text: Str) -> List<Delivery> {
  edit question = @question else fail Refusal.not_open
  if question.number != number { fail Refusal.not_open }
  if question.round.floor != name { fail Refusal.not_your_turn }

  edit lines_said = question.lines_said.get_or_insert(name, 0)
  if lines_said >= max_lines_per_turn { fail Refusal.said_enough }
  lines_said += 1

  // A turn counts from its first words, so one that's lost to a dropped link costs nothing.
  if lines_said == 1 { @pupil(name).turns_spoken += 1 }
  [:to_everyone(:answer(number, name, text))]
}

// ## The passing of time

// Does whatever is due. Its claims are steps toward `apply`'s, as `respond`'s are.
fn Lesson.advance(edit self, now: Moment) -> List<Delivery> {
  claim every delivery in result { not delivery.is_speech() and @agrees_on_floor(delivery) }
  claim if (old self).holder() is not none { @holder() == (old self).holder() }
  claim @announces_holder(old self, result) and not @is_floor_due(now)
  claim @dates_turn(old self, now)
  claim @has_same_records(old self) and @has_rightful_holder(old self)
  claim if (old self).is_floor_due(now) { @holder() is not none }
  claim if (old self).waiting_call() is some(call) {
    @settles(call, old self, now, result)
  } else {
    @waiting_call() is none
      and ((old self).is_floor_due(now) or identical(@question, old @question))
  }

  claim every name: Text {
    if @is_newly_called(old self, name) {
      (old self).waiting_call() is some(call)
        and call.name == name
        and (old self).may_call(name)
        and (old self).is_due(call, now)
        and @kept_down(name) is none
    } else {
      @was_called(name) == (old self).was_called(name)
        and @kept_down(name) == (old self).kept_down(name)
    }
  }

  refusals = @review_call()
  announcements = @give_floor(now)
  refusals + announcements + @send_pings(now)
}

// Refuses the waiting call as soon as there's a reason to.
fn Lesson.review_call(edit self) -> List<Delivery> {
  edit question = @question else return []
  call = question.round.call else return []
  is_here = @pupils.get(call.name)?.is_here else false
  refusal = question.round.refusal_of_call(call.name, is_here) else return []
  question.round.drop_call()
  [:to(@teacher, :refused(refusal))]
}

fn Lesson.give_floor(edit self, now: Moment) -> List<Delivery> {
  proved require if @waiting_call() is some(call) { @may_call(call.name) }

  edit question = @question else return []
  turn = question.round.give_floor(now) else return []
  next_in_line = ranking.rank(question.round.waiting, @rules.margin).map(hand => hand.name)
  [
    :to(@teacher, :ranked(question.number, [turn.holder()] + next_in_line)),
    :to_everyone(:floor(question.number, turn.holder())),
  ]
}

fn Lesson.send_pings(edit self, now: Moment) -> List<Delivery> {
  claim every delivery in result { delivery is :to(_, :ping(_)) }
  claim identical(self, Lesson { ..old self, pupils: @pupils })

  var pings = List<Delivery>()
  for name in @pupils.keys() {
    if @next_ping(name) is some(due) and due <= now { pings.push(@ping(name, now)) }
  }

  pings
}

// When the lesson next needs a `:time_passed`.
pub fn Lesson.next_due(self) -> Moment? {
  // It's woken by the time that any hand's waiting limit runs out.
  claim if @question is some(question) and question.round.floor is none {
    every hand in question.round.waiting {
      result is some(due) and due <= hand.arrived + @rules.waiting_limit
    }
  }

  // And by the time that a call's does.
  claim if @waiting_call() is some(call) and @may_call(call.name) {
    result is some(due) and due <= call.contest.deadline
  }

  var times = @pupils.filter_map((name, _) => @next_ping(name))
  if @question?.round.contest() is some(contest) { times.push(contest.deadline) }
  times.min()
}

fn Lesson.next_ping(self, name: Name) -> Moment? {
  pupil = @pupil(name)
  if not pupil.is_here { return none }
  is_racing = @question is some(question) and question.round.is_racing(name)
  regular = pupil.last_ping + if is_racing { racing_ping_interval } else { ping_interval }
  aimed = @aim_ping(name) else return regular
  if aimed > pupil.last_ping { min(aimed, regular) } else { regular }
}

// If the floor is waiting on this pupil, returns when to send a ping so that it gets home just
// after their last chance to win. Its pong then ends the wait as early as the link allows.
fn Lesson.aim_ping(self, name: Name) -> Moment? {
  question = try @question
  cutoff = (try question.round.contest()).cutoff
  if (try question.round.thinking.get(name)) > cutoff { return none }

  // Without a SEEN and an estimate, suppose that the ping will take as long as the question does.
  link = @pupil(name).link
  start = if question.seen.get(name) is some(seen) { link.time_to_send(seen.home) } else { none }
  (start else question.asked) + cutoff + aim_allowance
}

fn Lesson.ping(edit self, name: Name, now: Moment) -> Delivery {
  @pupil(name).last_ping = now
  :to(name, :ping(now))
}
