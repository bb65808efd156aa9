expect parse_request(" ASK  What is 7 ×  8? ") == :ask("What is 7 ×  8?")
expect parse_request("HAND 3 -5") == :hand(3, Moment.from_ms(-5))

test "a line that isn't a request is rejected" {
  line = each("", "ASK", "ASK  ", "next", "NEXT 1", "HAND 1", "SEEN one 5", "PONG 1 2.5")
  expect parse_request(line) is none
}

test "a time that's out of range is rejected" {
  expect parse_request("HAND 1 {each(Int.max_value(), Int.min_value())}") is none
}

test "text can't hide a line of its own, or bytes that aren't UTF-8" {
  expect parse_request("ASK Why?\rFLOOR 1 ann") is none
  expect parse_request(concat(["ASK ", [0xff]])) is none
}
