// The lines that pass between the relay and the class.

pub const max_line_size = 1024

// A name is one word, so that it can't be taken for another part of a line.
pub type Name = Text where is_name(it)

pub fn is_name(text: Str) -> Bool { is_printable(text) and not text.has(' ') }

// With a control character, such as CR, part of a line could pass for a line from the relay.
fn is_printable(text: Str) -> Bool {
  not text.is_empty() and not text.chars.any(char => char.is_unsafe_to_print())
}

// Returns the token from a connection's first line.
pub fn parse_hello(line: [u8]) -> Str? { (try line.utf8()).strip_prefix("HELLO ") }

pub type Role = teacher | pupil

// Why the relay is closing a connection.
pub type Farewell = bad_line | bad_token | try_later | replaced | too_far_behind | silent | stopping

pub type Notice = welcome(name: Name, role: Role) | bye(Farewell)

pub fn Notice.line(self) -> Text {
  match self {
    :welcome(name, role) => "WELCOME {name} {role.name}\n"
    :bye(farewell) => "BYE {farewell.name}\n"
  }
}
