// Handles one connection: it signs the person in, and then passes lines each way.
import net
import tasks
import server/auth_throttle
import server/config
import server/listener
import ./outboxes { Session }
import ./protocol { Farewell, Notice, Role, max_line_size, max_refused_line_size }
import ./relay

pub const options: listener.Options = listener.Options {
  shutdown_timeout: 4s,
  files_per_connection: 0,
  // One outbox fills while the last is sent, and a line is being read.
  memory_per_connection: 2 * outboxes.max_outbox_size + max_refused_line_size,
  limits: tasks.Limits { cpu: :per_slice(10s), memory: 16 << 20 },
}

// A pupil's device answers pings, so its silence means a dead link. The teacher may just listen.
const max_silence = 1m

// However the connection ends, even in a panic, its Seat is dropped and the person leaves.
unique type Seat { session: Session } cleanup relay.leave(session)

pub fn handle_connection(edit connection: listener.Connection, tokens: config.Tokens) {
  // A connection joins as the owner of its token, and only ever acts as that person.
  claim before relay.join(name) { last auth_throttle.verify_token_text returned :valid(name) }
  claim before relay.handle(session, _) { last relay.join returned session }
  claim before relay.refuse(session, _) { last relay.join returned session }
  claim before relay.recap(session, _) { last relay.join returned session }
  claim before relay.take_output(session) { last relay.join returned session }

  connection.mark_idle()
  line = connection.read_line(max_line_size)
  token = protocol.parse_hello(line) else return dismiss(edit connection, :bad_line)
  match auth_throttle.verify_token_text(connection.socket, token, tokens) {
    :valid(name) => {
      // allow(slow-guard): main has checked the names, and this runs once for each connection.
      seat = Seat { session: relay.join(name) }
      converse(edit connection, seat.session)
    }
    :invalid => dismiss(edit connection, :bad_token)
    :try_later => dismiss(edit connection, :try_later)
  }
}

fn converse(edit connection: listener.Connection, session: Session) {
  // wait_for_line times silence. On a real socket, the listener adds minutes to this timeout, and
  // to any that's as long, while pings are being sent.
  connection.idle_timeout = forever

  // Writing has a task of its own, so that a hand is read even while the link home is full.
  socket = connection.socket
  _ = tasks.all(
    () => relay.hang_up(session, read_requests(edit connection, session)),
    () => write_notices(socket, session),
  )
}

// Reads until there's nothing more to act on, and returns any goodbye that's called for.
fn read_requests(edit connection: listener.Connection, session: Session) -> Farewell? {
  // Nothing that a line says ends the reading. It ends only if the link has closed or gone silent,
  // the session is over, or a line runs past 65,536 bytes.
  claim if succeeds {
    listener.Connection.read_line_or(max_bytes: 65_536) failed :closed | :too_long
      or wait_for_line failed :closed | :too_long
      or last listener.Connection.read_line_or returned none
      or last relay.is_current(session) returned false
  }

  claim if fails {
    listener.Connection.read_line_or failed or wait_for_line failed
  }

  claim outboxes.Outboxes.hang_up never called and outboxes.Outboxes.close never called

  role = relay.role(session.name)
  while relay.is_current(session) {
    line = next_line(edit connection, session, role) catch reason {
      match reason {
        :closed => return none
        :too_long => return :bad_line
        else => fail reason
      }
    }

    act_on(try line, session, role)
  }

  none
}

// Returns none if the session ends first.
fn next_line(edit connection: listener.Connection, session: Session, role: Role) -> List<u8>? {
  // This comes before the read, since even a bad line or a goodbye mustn't pass the call's reply.
  if role is :teacher { relay.wait_for_call(session) }
  connection.mark_idle()
  if role is :pupil { wait_for_line(edit connection, session) }
  connection.read_line_or(
    max_refused_line_size,
    outboxes.changed(session.name),
    () => not relay.is_current(session),
  )
}

fn act_on(line: [u8], session: Session, role: Role) {
  if line.size > max_line_size { return relay.refuse(session, :too_long) }

  // A pupil never waits for the disk, so no hand does.
  if role is :teacher { relay.wait_for_disk(session) }
  match protocol.parse_request(line) {
    some(:recap(after)) => relay.recap(session, after)
    some(request) => relay.handle(session, request)
    none => relay.refuse(session, :bad_line)
  }
}

// Waits until a line can be read at once, or fails if the home goes silent.
fn wait_for_line(edit connection: listener.Connection, session: Session) {
  // It never gives up because of what has arrived.
  claim if fails {
    listener.Connection.wait_for_more_input_or failed
      or last listener.Connection.wait_for_more_input_or returned :timed_out
  }

  var deadline = Clock.monotonic() + max_silence
  while not has_line(connection.buffered()) {
    match connection.wait_for_more_input_or(
      outboxes.changed(session.name),
      deadline - Clock.monotonic(),
      () => not relay.is_current(session),
    ) {
      :timed_out => fail listener.EndReason.idle
      :condition_met => return
      // A long paste holds up the pongs behind it, and mustn't cost a slow home its connection.
      :input => if connection.buffered_size() > max_line_size {
        deadline = Clock.monotonic() + max_silence
      }
    }
  }
}

// Whether there's a whole line, or too much for one and its CR.
fn has_line(input: [u8]) -> Bool { input.has('\n') or input.size > max_refused_line_size + 1 }

// Empties the outbox as it fills, and ends the session after its last line.
fn write_notices(socket: net.ConnId, session: Session) {
  while outboxes.changed(session.name).wait_until(forever, () => relay.has_output(session)) {
    output = relay.take_output(session)
    (outcome, _) = net.write_counted(socket, output.text, options.write_timeout)
    if outcome is not :sent { fail listener.EndReason.aborted }
    if output.is_last { return relay.leave(session) }
  }
}

fn dismiss(edit connection: listener.Connection, farewell: Farewell) {
  connection.send(Notice.bye(farewell).line())
}

// The listener calls this whenever a connection ends, unless handle_connection returned normally.
pub fn send_goodbye(socket: net.Conn, reason: listener.EndReason) {
  farewell: Farewell = match reason {
    :full => :try_later
    :idle => :silent
    :draining => :stopping
    :too_long => :bad_line
    :stopped(_) | :closed | :aborted => return
  }

  _ = Net.write(socket, Notice.bye(farewell).line())
}
