// What each person who is connected has yet to be sent. Only a connection's own task writes to its
// socket, so a slow link delays nobody else. A line stays here until the entries in it are saved.
import shared_state { Queue, Table, Tx, Visitor }
import tasks
import ./protocol { Farewell, Name, Notice }
import ./record { Record }

// Anyone who falls further behind than this is disconnected, unless it's the disk's doing.
pub const max_outbox_size = 256 << 10

const outbox_changed = tasks.Notify.new()

// One connection of one person. A person's newest session replaces any older one, because a home
// whose link has dropped is often back before the relay has noticed.
pub data Session { name: Name, number: Int }

// Lines to send. If `is_last` is set, the connection ends after them.
pub data Output { text: Text, is_last: Bool }

// `entry` has to be saved before the text is sent.
data HeldLine { text: Text, entry: Int }

// A change copies each row that it edits, apart from its queues.
data Outbox {
  session_number: Int,
  ready: Queue<Text> = Queue(),
  held: Queue<HeldLine> = Queue(),  // Lines that had to wait for the disk, or behind one that did.
  byte_count: Int = 0,
  excused: Int = 0,  // How much of that may be the disk's doing, and not the link's.
  is_last: Bool = false,
}

fn Outbox.visit_tables(edit self, edit visitor: Visitor) {
  @ready.visit(edit visitor)
  @held.visit(edit visitor)
}

fn Outbox.push(edit self, notice: Notice, take text: Text, record: Record) {
  entry = record.entry_shown_by(notice)

  // A ping that waited would measure the disk, and its pupil would seem to have gone silent.
  if notice is :ping(_) or (entry <= record.saved and @held.is_empty()) {
    @ready.push_back(text)
  } else {
    @held.push_back(HeldLine { text, entry })
  }
}

fn Outbox.may_release(self, record: Record) -> Bool {
  @held.first() is some(line) and line.entry <= record.saved
}

fn Outbox.is_finished(self) -> Bool { @is_last and @ready.is_empty() and @held.is_empty() }

pub type Outboxes { by_name: Table<Text, Outbox> = Table(), sessions_opened: Int = 0 }

pub fn Outboxes.new() -> Outboxes { Outboxes {} }

pub fn Outboxes.visit_tables(edit self, edit visitor: Visitor) {
  @by_name.visit_with_rows(edit visitor, Outbox.visit_tables)
}

// What a person's connection waits on.
pub fn changed(name: Str) -> tasks.Notify { outbox_changed.derive_from_text(name) }

pub fn Outboxes.open(edit self, edit tx: Tx, name: Name) -> Session {
  // The new session replaces all of this person's others.
  claim result.name == name
    and result.number == @sessions_opened
    and result.number > old @sessions_opened
  claim every number: Int {
    @is_current(Session { name, number }) == (number == result.number)
  }

  @sessions_opened += 1
  @by_name.put(name, Outbox { session_number: @sessions_opened })
  tx.wake_all(changed(name))
  Session { name, number: @sessions_opened }
}

pub fn Outboxes.is_current(self, session: Session) -> Bool {
  @by_name.get(session.name)?.session_number == session.number
}

pub fn Outboxes.close(edit self, edit tx: Tx, name: Name) {
  @by_name.remove(name)
  tx.wake_all(changed(name))
}

// Has the session end once it's been sent what is waiting for it, and any goodbye.
pub fn Outboxes.hang_up(
  edit self,
  edit tx: Tx,
  session: Session,
  farewell: Farewell?,
  record: Record,
) {
  if not @is_current(session) { return }
  if farewell is some(reason) { @post(edit tx, session.name, :bye(reason), record) }
  @by_name.at_to_edit(session.name).is_last = true
  tx.wake_all(changed(session.name))
}

// Does nothing if the person isn't connected.
pub fn Outboxes.post(edit self, edit tx: Tx, name: Str, notice: Notice, record: Record) {
  edit outbox = @by_name.get_to_edit(name) else return
  if outbox.is_last { return }

  line = notice.line()
  outbox.byte_count += line.size
  outbox.excused = max(outbox.excused, record.unsaved_bytes)
  outbox.is_last = outbox.byte_count > max_outbox_size + outbox.excused
  if outbox.is_last {
    goodbye = Notice.bye(:too_far_behind)
    outbox.push(goodbye, goodbye.line(), record)
  } else {
    outbox.push(notice, line, record)
  }

  tx.wake_all(changed(name))
}

pub fn Outboxes.post_to_everyone(edit self, edit tx: Tx, notice: Notice, record: Record) {
  for name in @by_name.keys() { @post(edit tx, name, notice, record) }
}

pub fn Outboxes.wake_everyone(self, edit tx: Tx) {
  for name in @by_name.keys() { tx.wake_all(changed(name)) }
}

pub fn Outboxes.has_output(self, session: Session, record: Record) -> Bool {
  if not @is_current(session) { return true }
  outbox = @by_name.at(session.name)
  not outbox.ready.is_empty() or outbox.may_release(record) or outbox.is_finished()
}

pub fn Outboxes.take_output(edit self, session: Session, record: Record) -> Output {
  if not @is_current(session) {
    return Output { text: Notice.bye(:replaced).line(), is_last: true }
  }

  edit outbox = @by_name.at_to_edit(session.name)
  var text = ""
  while outbox.ready.pop_front() is some(line) { text.add(line) }
  while outbox.may_release(record) and outbox.held.pop_front() is some(line) { text.add(line.text) }

  // The excuse runs out as the link catches up, and not while it's still sending what was held.
  outbox.excused = min(outbox.excused, outbox.byte_count)
  outbox.byte_count -= text.size
  Output { text, is_last: outbox.is_finished() }
}
