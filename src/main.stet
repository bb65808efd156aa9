// fair-hands --listen HOST:PORT --teacher NAME [--margin 50ms] [--waiting-limit 3s]
//   [--shortest-reaction 150ms] [--record FOLDER]
//
// A classroom relay that gives the floor to the child who reacted first. TOKENS lists the class, as
// NAME:TOKEN pairs with commas between them. PROTOCOL.md describes the protocol.

import cli
import error
import io
import net
import tasks
import server/config
import server/listener
import ./archive { Archive, Contents }
import ./lesson { Lesson }
import ./protocol { Name }
import ./record { Record }
import ./relay { Shared }
import ./round { Rules, Span }
import ./talk

// Question numbers start at random below this, which leaves them room in 32 bits. If they started
// at 1, the hand that a device repeats after the relay restarts could count for a new question.
const first_number_limit = 1_000_000_000

// There's no other way into the record or out of it, so the claims on these two cover every use.
claim never uses Record.note except [relay.Relay.apply]
claim never uses Record.recap except [relay.recap]

data Options is cli.Cli {
  listen: net.Address,              // where the class connects
  teacher: Name,                    // which name in TOKENS is the teacher's
  margin: Span = 50ms,              // reactions this close are too close to call
  waiting_limit: Span = 3s,         // the longest that a hand waits for slower links
  shortest_reaction: Span = 150ms,  // a quicker hand is a false start
  record: cli.File?,                // the folder that keeps the record across restarts
}

fn class_list(teacher: Name, tokens: config.Tokens) -> List<Name> {
  if not tokens.has(teacher) { fail config.exit_error(2, "the teacher isn't in TOKENS") }
  tokens.names().map(name => {
    Name.of(name) else fail config.exit_error(2, "each name in TOKENS has to be one word")
  })
}

fn new_lesson(options: Options, names: [Name], turns: Map<Text, Int>) -> Lesson {
  Options { margin, waiting_limit, shortest_reaction, .. } = options
  rules = Rules { margin, waiting_limit, shortest_reaction }
  Lesson(options.teacher, names, rules, Clock.now(), Random.below(first_number_limit), turns)
}

// The exit code is 2 for a bad setting, and 1 for any other failure.
fn main() {
  options = cli.read<Options>("fair-hands")
  tokens = config.tokens_from_env("TOKENS")
  names = class_list(options.teacher, tokens)
  Storage { record, turns, archive, lock: _lock } = open_storage(options.record?.path())
  serve(options, tokens, new_lesson(options, names, turns), record, archive)
}

// What a lesson starts from. With no folder, there's no archive and no lock.
type Storage {
  record: Record,
  turns: Map<Text, Int> = Map(),
  archive: Archive? = none,
  lock: io.Lock? = none,  // Other relays are kept out until this is dropped.
}

fn open_storage(path: Path?) -> Storage {
  folder = path else return Storage { record: Record(record.new_id()) }
  lock = archive.lock(folder) catch e { fail unusable("{e}") }
  (opened, contents) = archive.open(folder) catch e { fail unusable("{e}") }
  Contents { id, skipped, lines, turns } = take contents
  Storage { record: Record.resume(id, skipped, lines), turns, archive: opened, lock }
}

fn unusable(reason: LogLine) -> error.Error {
  config.exit_error(1, "can't use the record: {reason}")
}

fn serve(
  options: Options,
  tokens: config.Tokens,
  take lesson: Lesson,
  take record: Record,
  archive: Archive?,
) {
  with Shared = relay.new(lesson, record) {
    has_listened = listener.serve(
      options.listen.host,
      options.listen.port,
      talk.options,
      port => Console.line("listening on {options.listen.line_with_port(port)}"),
      connection => talk.handle_connection(edit connection, tokens),
      talk.send_goodbye,
      background: () => { _ = tasks.all(relay.keep_time, () => save_or_quit(archive)) },
    )
    if not has_listened { tasks.quit(1) }
  }
}

fn save_or_quit(archive: Archive?) {
  relay.keep_saving(archive else return) catch e {
    tasks.quit(io.report(1, "can't save the record: {e}"))
  }
}
