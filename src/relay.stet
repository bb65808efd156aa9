// The state that all connections share. A change runs on a draft, so if it fails or panics, the
// state stays as it was and the other connections carry on.
import shared_state { SharedState, Visitor }
import ./outboxes { Outboxes, Output, Session }
import ./protocol { Name, Role }

pub shared port Shared = SharedState<Relay>

pub type Relay { teacher: Name, outboxes: Outboxes = Outboxes() }

fn Relay.visit_tables(edit self, edit visitor: Visitor) { @outboxes.visit_tables(edit visitor) }

pub fn new(teacher: Name) -> SharedState<Relay> {
  shared_state.new(Relay { teacher }, Relay.visit_tables)
}

pub fn join(name: Name) -> Session {
  shared_state.change(Shared, (relay, tx) => {
    session = relay.outboxes.open(edit tx, name)
    role: Role = if name == relay.teacher { :teacher } else { :pupil }
    relay.outboxes.post(edit tx, name, :welcome(name, role))
    session
  })
}

pub fn leave(session: Session) {
  shared_state.change(Shared, (relay, _) => {
    if relay.outboxes.is_current(session) { relay.outboxes.close(session.name) }
  })
}

pub fn has_output(session: Session) -> Bool {
  shared_state.read(Shared, relay => relay.outboxes.has_output(session))
}

pub fn take_output(session: Session) -> Output {
  shared_state.change(Shared, (relay, _) => relay.outboxes.take_output(session))
}
