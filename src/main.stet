// fair-hands --listen HOST:PORT --teacher NAME [--margin 50ms] [--waiting-limit 3s]
//   [--shortest-reaction 150ms]
//
// A classroom relay that gives the floor to the child who reacted first. TOKENS lists the class, as
// NAME:TOKEN pairs with commas between them. README.md describes the protocol.

import cli
import net
import tasks
import server/config
import server/listener
import ./lesson { Lesson }
import ./protocol { Name }
import ./record { Record }
import ./relay { Shared }
import ./round { Rules, Span }
import ./talk

// Question numbers start at random below this, which leaves them room in 32 bits. If they started
// at 1, the hand that a device repeats after the relay restarts could count for a new question.
const first_number_limit = 1_000_000_000

data Options is cli.Cli {
  listen: net.Address,              // where the class connects
  teacher: Name,                    // which name in TOKENS is the teacher's
  margin: Span = 50ms,              // reactions this close are too close to call
  waiting_limit: Span = 3s,         // the longest that a hand waits for slower links
  shortest_reaction: Span = 150ms,  // a quicker hand is a false start
}

fn new_lesson(options: Options, tokens: config.Tokens) -> Lesson {
  if not tokens.has(options.teacher) { fail config.exit_error(2, "the teacher isn't in TOKENS") }
  names = tokens.names().map(name => {
    Name.of(name) else fail config.exit_error(2, "each name in TOKENS has to be one word")
  })

  Options { margin, waiting_limit, shortest_reaction, .. } = options
  rules = Rules { margin, waiting_limit, shortest_reaction }
  Lesson(options.teacher, names, rules, last_number: Random.below(first_number_limit))
}

// The exit code is 2 for a bad setting, and 1 for any other failure.
fn main() {
  options = cli.read<Options>("fair-hands")
  tokens = config.tokens_from_env("TOKENS")
  with Shared = relay.new(new_lesson(options, tokens), Record(record.new_id())) {
    has_listened = listener.serve(
      options.listen.host,
      options.listen.port,
      talk.options,
      port => Console.line("listening on {options.listen.line_with_port(port)}"),
      connection => talk.handle_connection(edit connection, tokens),
      talk.send_goodbye,
      background: relay.keep_time,
    )
    if not has_listened { tasks.quit(1) }
  }
}
