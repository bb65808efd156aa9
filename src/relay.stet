// The state that all connections share: the lesson, its clock, the record and the outboxes. A
// change runs on a draft, so if it fails or panics, the state stays as it was and the other
// connections carry on.
import cores
import shared_state { SharedState, Tx, Visitor }
import tasks
import ./archive { Archive }
import ./lesson { Event, Lesson }
import ./outboxes { Outboxes, Output, Session }
import ./protocol { Farewell, Name, Refusal, Request, Role }
import ./record { Record }

// Each entry that's waiting for the disk has a copy in every outbox, so the teacher can only get
// this far ahead of it. That limits the pupils too, since only the teacher ends a turn.
const max_unsaved = 200

const lesson_changed = tasks.Notify.new()
const entry_added = tasks.Notify.new()

pub shared port Shared = SharedState<Relay>

pub type Relay {
  lesson: Lesson,
  record: Record,
  outboxes: Outboxes = Outboxes(),
  started: MonotonicTime,
}

fn Relay.visit_tables(edit self, edit visitor: Visitor) {
  @record.visit_tables(edit visitor)
  @outboxes.visit_tables(edit visitor)
}

pub fn new(take lesson: Lesson, take record: Record) -> SharedState<Relay> {
  relay = Relay { lesson, record, started: Clock.monotonic() }
  shared_state.new(relay, Relay.visit_tables)
}

// The relay's clock runs steadily even if the machine's date is changed.
fn Relay.now(self) -> Moment {
  (@lesson.started + (Clock.monotonic() - @started)).round_down(1ms)
}

fn Relay.apply(edit self, edit tx: Tx, event: Event) {
  // All that goes to the class is offered to the record first, and nothing else is.
  claim before Outboxes.post_to_everyone(_, _, notice, _) { last Record.note(_, notice) returned _ }
  claim before Record.note(_, notice) {
    any Lesson.apply returned deliveries { deliveries.has(:to_everyone(notice)) }
  }

  for delivery in @lesson.apply(event, @now()) {
    match delivery {
      :to(name, notice) => @outboxes.post(edit tx, name, notice, @record)
      :to_everyone(notice) => {
        @record.note(notice)
        @outboxes.post_to_everyone(edit tx, notice, @record)
      }
    }
  }

  tx.wake_all(lesson_changed)
  if @record.unsaved_count() > 0 { tx.wake_all(entry_added) }
}

pub fn join(name: Name) -> Session {
  claim result.name == name

  shared_state.change(Shared, (relay, tx) => {
    session = relay.outboxes.open(edit tx, name)
    relay.apply(edit tx, :joined(name))
    session
  })
}

pub fn leave(session: Session) {
  claim before Relay.apply(_, _, event) {
    event == :left(session.name) and last Outboxes.is_current(_, session) returned true
  }

  shared_state.change(Shared, (relay, tx) => {
    if not relay.outboxes.is_current(session) { return }
    relay.outboxes.close(edit tx, session.name)
    relay.apply(edit tx, :left(session.name))
  })
}

pub fn handle(session: Session, request: Request) {
  // A connection that has been replaced can't act, and any other acts under its own name.
  claim before Relay.apply(_, _, event) {
    event == :requested(session.name, request)
      and last Outboxes.is_current(_, session) returned true
  }

  shared_state.change(Shared, (relay, tx) => {
    if not relay.outboxes.is_current(session) { return }
    relay.apply(edit tx, :requested(session.name, request))
  })
}

// Replies to a line that isn't a request. The reply takes its place in the outbox like any other.
pub fn refuse(session: Session, refusal: Refusal) {
  // The lesson never hears of it.
  claim Lesson.apply never called

  shared_state.change(Shared, (relay, tx) => {
    if not relay.outboxes.is_current(session) { return }
    relay.outboxes.post(edit tx, session.name, :refused(refusal), relay.record)
  })
}

// Replies to a RECAP. Each entry that it counts has been posted already, so the next that this
// connection is sent is the one after `total`.
pub fn recap(session: Session, after: Int) {
  // The lesson never hears of it, but decides who may have one.
  claim Lesson.apply never called
  claim before Record.recap(_, _) { last Lesson.may_recap(_, session.name) returned true }

  shared_state.change(Shared, (relay, tx) => {
    if not relay.outboxes.is_current(session) { return }
    may_recap = relay.lesson.may_recap(session.name)
    reply = if may_recap { relay.record.recap(after) } else { :refused(:not_ranked) }
    relay.outboxes.post(edit tx, session.name, reply, relay.record)
  })
}

// Holds the teacher back while she's too far ahead of the disk.
pub fn wait_for_disk(session: Session) {
  wait_while(session, relay => relay.record.unsaved_count() >= max_unsaved)
}

// Holds the teacher back while a call of hers is waiting, so that her replies keep their order.
pub fn wait_for_call(session: Session) {
  wait_while(session, relay => relay.lesson.has_waiting_call())
}

// The wait also ends with the session.
fn wait_while(session: Session, is_held: nonblocking fn(Relay) -> Bool) {
  _ = outboxes.changed(session.name).wait_until(forever, () => shared_state.read(Shared, relay => {
    not is_held(relay) or not relay.outboxes.is_current(session)
  }))
}

pub fn role(name: Name) -> Role { shared_state.read(Shared, relay => relay.lesson.role(name)) }

pub fn is_current(session: Session) -> Bool {
  shared_state.read(Shared, relay => relay.outboxes.is_current(session))
}

pub fn hang_up(session: Session, farewell: Farewell?) {
  shared_state.change(
    Shared,
    (relay, tx) => relay.outboxes.hang_up(edit tx, session, farewell, relay.record),
  )
}

pub fn has_output(session: Session) -> Bool {
  shared_state.read(Shared, relay => relay.outboxes.has_output(session, relay.record))
}

pub fn take_output(session: Session) -> Output {
  shared_state.change(Shared, (relay, _) => relay.outboxes.take_output(session, relay.record))
}

// Advances the lesson whenever something is due, until the task is canceled.
pub fn keep_time() {
  while not tasks.is_canceled() {
    time_left = shared_state.read(Shared, relay => {
      relay.lesson.next_due().map(due => due - relay.now()) else forever
    })

    if time_left > 0s {
      _ = lesson_changed.wait(time_left)
    } else {
      shared_state.change(Shared, (relay, tx) => relay.apply(edit tx, :time_passed))
    }
  }
}

// Saves entries as they're added, which lets them be sent. Once the task is canceled, it saves
// those that are left and returns.
pub fn keep_saving(take archive: Archive) {
  claim before mark_saved(count) {
    any Archive.save(_, lines, _) returned _ { lines.size == count }
  }

  while entry_added.wait_until(forever, has_unsaved) or has_unsaved() {
    // The counts are read with the lines, so each turn that they count has its first words there.
    (lines, turns) =
      shared_state.read(Shared, relay => { (relay.record.unsaved_lines(), relay.lesson.turns()) })

    // Other threads make the calls, so hands are still read while the disk doesn't answer.
    archive = as_cleanup(() => cores.without_blocking(() => {
      var saving = copy archive
      saving.save(lines, turns)
      saving
    }))

    mark_saved(lines.size)
  }
}

fn has_unsaved() -> Bool {
  shared_state.read(Shared, relay => relay.record.unsaved_count() > 0)
}

fn mark_saved(count: Size) {
  shared_state.change(Shared, (relay, tx) => {
    relay.record.mark_saved(count)
    relay.outboxes.wake_everyone(edit tx)
  })
}
