// What each person who is connected has yet to be sent. Only a connection's own task writes to its
// socket, so a slow link delays nobody else. A line stays here until the entries in it are saved.
import shared_state { Queue, Table, Tx, Visitor }
import tasks
import ./protocol { Farewell, Name, Notice }
import ./record { Record }

// Anyone who falls further behind than this is disconnected.
pub const max_outbox_size = 256 << 10

const outbox_changed = tasks.Notify.new()

// One connection of one person. A person's newest session replaces any older one, because a home
// whose link has dropped is often back before the relay has noticed.
pub data Session { name: Name, number: Int }

// Lines to send. If `is_last` is set, the connection ends after them.
pub data Output { text: Text, is_last: Bool }

// `entry` has to be saved before the text is sent.
data Line { text: Text, entry: Int }

data Outbox {
  session_number: Int,
  lines: Queue<Line> = Queue(),  // A change copies each row that it edits, apart from its queues.
  byte_count: Int = 0,
  is_last: Bool = false,
}

fn Outbox.visit_tables(edit self, edit visitor: Visitor) { @lines.visit(edit visitor) }

fn Outbox.has_line_to_send(self, record: Record) -> Bool {
  @lines.first() is some(line) and line.entry <= record.saved
}

fn Outbox.is_finished(self) -> Bool { @is_last and @lines.is_empty() }

pub type Outboxes { by_name: Table<Text, Outbox> = Table(), sessions_opened: Int = 0 }

pub fn Outboxes.new() -> Outboxes { Outboxes {} }

pub fn Outboxes.visit_tables(edit self, edit visitor: Visitor) {
  @by_name.visit_with_rows(edit visitor, Outbox.visit_tables)
}

// What a person's connection waits on.
pub fn changed(name: Str) -> tasks.Notify { outbox_changed.derive_from_text(name) }

pub fn Outboxes.open(edit self, edit tx: Tx, name: Name) -> Session {
  // The new session replaces all of this person's others.
  claim result.name == name
    and result.number == @sessions_opened
    and result.number > old @sessions_opened
  claim every number: Int {
    @is_current(Session { name, number }) == (number == result.number)
  }

  @sessions_opened += 1
  @by_name.put(name, Outbox { session_number: @sessions_opened })
  tx.wake_all(changed(name))
  Session { name, number: @sessions_opened }
}

pub fn Outboxes.is_current(self, session: Session) -> Bool {
  @by_name.get(session.name)?.session_number == session.number
}

pub fn Outboxes.close(edit self, edit tx: Tx, name: Name) {
  @by_name.remove(name)
  tx.wake_all(changed(name))
}

// Has the session end once it's been sent what is waiting for it, and any goodbye.
pub fn Outboxes.hang_up(
  edit self,
  edit tx: Tx,
  session: Session,
  farewell: Farewell?,
  record: Record,
) {
  if not @is_current(session) { return }
  if farewell is some(reason) { @post(edit tx, session.name, :bye(reason), record) }
  @by_name.at_to_edit(session.name).is_last = true
  tx.wake_all(changed(session.name))
}

// Does nothing if the person isn't connected.
pub fn Outboxes.post(edit self, edit tx: Tx, name: Str, notice: Notice, record: Record) {
  edit outbox = @by_name.get_to_edit(name) else return
  if outbox.is_last { return }

  line = Line { text: notice.line(), entry: record.entry_shown_by(notice) }
  outbox.byte_count += line.text.size
  outbox.is_last = outbox.byte_count > max_outbox_size
  outbox.lines.push_back(
    if outbox.is_last { Line { text: Notice.bye(:too_far_behind).line(), entry: 0 } } else { line }
  )
  tx.wake_all(changed(name))
}

pub fn Outboxes.post_to_everyone(edit self, edit tx: Tx, notice: Notice, record: Record) {
  for name in @by_name.keys() { @post(edit tx, name, notice, record) }
}

pub fn Outboxes.wake_everyone(self, edit tx: Tx) {
  for name in @by_name.keys() { tx.wake_all(changed(name)) }
}

pub fn Outboxes.has_output(self, session: Session, record: Record) -> Bool {
  if not @is_current(session) { return true }
  outbox = @by_name.at(session.name)
  outbox.is_finished() or outbox.has_line_to_send(record)
}

pub fn Outboxes.take_output(edit self, session: Session, record: Record) -> Output {
  if not @is_current(session) {
    return Output { text: Notice.bye(:replaced).line(), is_last: true }
  }

  edit outbox = @by_name.at_to_edit(session.name)
  var text = ""
  while outbox.has_line_to_send(record) and outbox.lines.pop_front() is some(line) {
    text.add(line.text)
  }

  outbox.byte_count -= text.size
  Output { text, is_last: outbox.is_finished() }
}
