expect parse_request(" ASK  What is 7 ×  8? ") == :ask("What is 7 ×  8?")
expect parse_request("HAND 3 -5") == :hand(3, Moment.from_ms(-5))

test "a line that isn't a request is rejected" {
  line = each("", "ASK", "ASK  ", "next", "NEXT 1", "HAND 1", "SEEN one 5", "PONG 1 2.5")
  expect parse_request(line) is none
}

test "a recap takes a whole number from 0 up, and nothing else" {
  expect parse_request("RECAP\t007 ") == :recap(7)
  expect parse_request("RECAP {"9".repeat(30)}") == :recap(Int.max_value())
  expect parse_request("RECAP {each("", "-1", "-0", "+1", "1.0", "1_0", "1 2", "one", "٣")}")
    is none
}

test "a call takes exactly one word" {
  expect parse_request(" CALL\t\u{200f}zoë ") == :call("zoë")
  expect parse_request(each("CALL", "CALL \u{200f}", "CALL ann bob", "CALL ann\tbob")) is none
}

test "a time that's out of range is rejected" {
  expect parse_request("HAND 1 {each(Int.max_value(), Int.min_value())}") is none
}

// The marks are Unicode's Bidi_Control characters.
test "any character is passed on, left out or refused, and none that's unsafe gets through" {
  for code in 0..=0x10ffff {
    char = Char.of(u32(code)) else continue
    expect parse_request("TELL a{char}b") == match code {
      0x09 => some(Request.tell("a b"))
      0x61c | 0x200e | 0x200f | 0x202a..=0x202e | 0x2066..=0x2069 => Request.tell("ab")
      0x00..=0x1f | 0x7f..=0x9f | 0x2028 | 0x2029 | 0x10fe80..=0x10feff => none
      else => Request.tell("a{char}b")
    }
  }
}

test "a mark can't be smuggled in by putting another inside it" {
  expect parse_request(concat(["TELL a", [0xe2, 0x80], "\u{200f}", [0x8f]])) is none
}

test "text can't hide a line of its own, or bytes that aren't UTF-8" {
  expect parse_request("ASK Why?\rFLOOR 1 ann") is none
  expect parse_request(concat(["ASK ", [0xff]])) is none
}
