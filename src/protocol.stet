// The lines that pass between the relay and the class.
import ./link { Estimate }

pub const max_line_size = 1024

// Once a person has signed in, a longer line is only refused, unless it's longer than this too.
pub const max_refused_line_size = 65_536

// A name is one word, so that it can't be taken for another part of a line.
pub type Name = Text where is_name(it)

pub fn is_name(text: Str) -> Bool { is_printable(text) and not text.has(' ') }

// With a control character, such as CR, part of a line could pass for a line from the relay.
fn is_printable(text: Str) -> Bool {
  not text.is_empty() and not text.chars.any(char => char.is_unsafe_to_print())
}

// Returns the token from a connection's first line.
pub fn parse_hello(line: [u8]) -> Str? { (try line.utf8()).strip_prefix("HELLO ") }

// A pupil's requests name their question, since a slow link can deliver one after the next has been
// asked. `home` is a reading of the home's clock.
pub type Request =
  | ask(text: Text)
  | tell(text: Text)
  | call(name: Name)
  | next
  | close
  | roll
  | pong(sent: Moment, home: Moment)
  | seen(question: Int, home: Moment)
  | hand(question: Int, home: Moment)
  | say(question: Int, text: Text)
  | recap(after: Int)

pub fn parse_request(line: [u8]) -> Request? {
  text = tidy(try line.utf8())
  if not is_printable(text) { return none }

  rest = after_first_word(text)
  match text.words().list() {
    ["ASK", _, ..] => :ask(rest)
    ["TELL", _, ..] => :tell(rest)
    ["CALL", name] => :call(try Name.of(name))
    ["NEXT"] => :next
    ["CLOSE"] => :close
    ["ROLL"] => :roll
    ["PONG", sent, home] => :pong(try parse_time(sent), try parse_time(home))
    ["SEEN", question, home] => :seen(try question.to_int(), try parse_time(home))
    ["HAND", question, home] => :hand(try question.to_int(), try parse_time(home))
    ["SAY", question, _, ..] => :say(try question.to_int(), after_first_word(rest))
    ["RECAP", after] => :recap(try parse_entry_number(after))
    else => none
  }
}

// Turns tabs into spaces, and leaves out the marks that change the direction of text.
fn tidy(typed: Str) -> Text {
  var text = ""
  for char in typed.chars {
    match Int(char) {
      0x09 => text.push(' ')
      0x61c | 0x200e | 0x200f | 0x202a..=0x202e | 0x2066..=0x2069 => {}
      else => text.push_char(char)
    }
  }

  text
}

fn after_first_word(text: Str) -> Str { (text.trim().cut(' ').1 else "").trim() }

fn parse_time(word: Str) -> Moment? { Moment.checked_from_ms(try word.to_int()) }

// A number that's too large for an Int is past the end of any record, just as the largest Int is.
fn parse_entry_number(word: Str) -> Int? {
  if not word.bytes.all(byte => byte.is_digit()) { return none }
  word.to_int() else Int.max_value()
}

pub type Role = teacher | pupil

// Why a request changed nothing.
pub type Refusal =
  | bad_line        // The line isn't a request.
  | too_long        // The line has more than 1,024 bytes.
  | not_allowed     // It's a request for the other role.
  | no_such_ping    // The PONG is for a ping that hasn't been sent.
  | not_open        // The question isn't open.
  | not_seen        // A HAND has to follow a SEEN.
  | already_raised  // Each pupil has one hand for each question.
  | joined_late     // The pupil joined after the floor was first given.
  | floor_is_free   // There's no turn to end.
  | floor_is_taken  // A call can't interrupt a turn.
  | hands_are_up    // A call can't pass over a hand that's waiting.
  | cannot_call     // Only a pupil who is here, and could still raise a hand, can be called on.
  | not_ranked      // Until a question's hands are ranked, nobody speaks and no pupil recaps.
  | not_your_turn   // The pupil doesn't hold the floor.
  | said_enough     // The turn has had all of its lines.

// Why the relay is closing a connection.
pub type Farewell = bad_line | bad_token | try_later | replaced | too_far_behind | silent | stopping

// A line that the class was sent, with its ending.
pub data Entry { number: Int, line: Text }

pub type Notice =
  | welcome(name: Name, role: Role)
  | ping(Moment)
  | question(number: Int, text: Text)
  | raised(question: Int, name: Name, reaction: Duration)
  | early(question: Int, name: Name, reaction: Duration)
  | ranked(question: Int, names: List<Name>)
  | floor(question: Int, name: Name)
  | answer(question: Int, name: Name, text: Text)
  | remark(text: Text)
  | free(question: Int)
  | closed(question: Int)
  | joined(Name)
  | left(Name)
  | pupil(name: Name, is_here: Bool, turns_spoken: Int, estimate: Estimate?)
  | end_of_roll
  | recap(id: Int, total: Int, entries: List<Entry>)  // One notice, so nothing can split its lines.
  | refused(Refusal)
  | bye(Farewell)

pub fn Notice.line(self) -> Text {
  match self {
    :welcome(name, role) => "WELCOME {name} {role.name}\n"
    :ping(now) => "PING {now.ms()}\n"
    :question(number, text) => "QUESTION {number} {text}\n"
    :raised(question, name, reaction) => "RAISED {question} {name} {reaction.ms()}\n"
    :early(question, name, reaction) => "EARLY {question} {name} {reaction.ms()}\n"
    :ranked(question, names) => "RANKED {question} {names.join(" ")}\n"
    :floor(question, name) => "FLOOR {question} {name}\n"
    :answer(question, name, text) => "ANSWER {question} {name} {text}\n"
    :remark(text) => "TEACHER {text}\n"
    :free(question) => "FREE {question}\n"
    :closed(question) => "CLOSED {question}\n"
    :joined(name) => "JOINED {name}\n"
    :left(name) => "LEFT {name}\n"
    :pupil(name, is_here, turns_spoken, estimate) => {
      presence = if is_here { "here" } else { "away" }
      timing = estimate.map(known => "{known.delay.ms()} {known.clock_error.ms()}") else "- -"
      "PUPIL {name} {presence} {turns_spoken} {timing}\n"
    }
    :end_of_roll => "END\n"
    :recap(id, total, entries) => {
      lines = entries.map(entry => "ENTRY {entry.number} {entry.line}")
      "RECORD {id} {total}\n{lines.join("")}END\n"
    }
    :refused(refusal) => "ERR {refusal.name}\n"
    :bye(farewell) => "BYE {farewell.name}\n"
  }
}
