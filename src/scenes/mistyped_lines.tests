// Lines that are tidied, refused or too long.
import sim
import server/scenarios { write_bytes }
import ../main { with_server }
import ../scripted { give_ann_the_floor, receive, send, sign_in }

with scenarios

test "a refused request keeps the connection, and so does a bad line" {
  with_server(() => {
    _ = sign_in("ann")
    expect send("ann", "ROLL\nPONG 1\nROLL\n")
      == ["ERR not_allowed", "ERR bad_line", "ERR not_allowed"]
  })
}

test "a teacher who mistypes a request can try again" {
  with_server(() => {
    n = give_ann_the_floor()
    expect send("kim", "next\n") == ["ERR bad_line"]
    expect send("kim", "NEXT\n").first() == "FREE {n}"
  })
}

test "a tab or a mark that changes direction doesn't cut the speaker off" {
  with_server(() => {
    n = give_ann_the_floor()
    for (typed, heard) in [("7\t8", "7 8"), ("\u{200f}56", "56")] {
      answer = "ANSWER {n} ann {heard}"
      expect send("ann", "SAY {n} {typed}\n") == [answer]
      for name in ["kim", "bob"] { expect receive(name) == [answer] }
    }

    expect send("ann", "SAY {n} \u{200f}\n") == ["ERR bad_line"]
  })
}

test "mistyped lines are refused in order, and the speaker carries on" {
  with_server(() => {
    n = give_ann_the_floor()
    tail = " SAY {n} 99"
    long = "SAY {n} ".pad_end(1025 - tail.size, 'a') + tail
    answer = "ANSWER {n} ann 56"
    expect send("ann", "SAY {n}\nSAY {n} 5\u{1b}6\n{long}\nSAY {n} 56\n")
      == ["ERR bad_line", "ERR bad_line", "ERR too_long", answer]
    for name in ["kim", "bob"] { expect receive(name) == [answer] }
  })
}

test "refused lines don't count toward a turn's hundred" {
  with_server(() => {
    n = give_ann_the_floor()
    slips = "\nSAY {n} \u{1b}\nSAY {n} {"a".repeat(1024)}\n"
    for _ in 0..100 {
      expect send("ann", "{slips}SAY {n} 56\n")
        == ["ERR bad_line", "ERR bad_line", "ERR too_long", "ANSWER {n} ann 56"]
      for name in ["kim", "bob"] { expect receive(name) == ["ANSWER {n} ann 56"] }
    }

    expect send("ann", "SAY {n} 56\n") == ["ERR said_enough"]
  })
}

test "a line is measured as it's sent, without its ending, however it's split" {
  (size, reply) = each((1024, "TEACHER 56"), (1025, "ERR too_long"), (65_536, "ERR too_long"))
  (first, rest) = each(("", "\n"), ("", "\r\n"), ("\r", "\n"))
  with_server(() => {
    _ = sign_in("kim")
    expect send("kim", "TELL \u{200f}56{" ".repeat(size - 10)}{first}") == []
    expect send("kim", "{rest}NEXT\n") == [reply, "ERR not_open"]
  })
}

test "a line past 65,536 bytes closes the connection, after the replies that are owed" {
  with_server(() => {
    _ = sign_in("ann")
    reply = write_bytes("ann", "ROLL\n{"SAY 1 ".pad_end(65_537, 'a')}\n", 10ms)
    expect reply.bytes() == "ERR not_allowed\nBYE bad_line\n" and reply.is_closed()
  })
}

type ControlByte = u8 where (it < 0x20 and it != '\t' and it != '\n') or it == 0x7f

type StrayByte = u8 where it >= 0x80

type LongSize = Int where 1024 < it <= 65_536

// What can happen to a request as it's typed.
type Slip =
  | tabs
  | mark(at: u8)
  | control(at: u8, byte: ControlByte)
  | stray(at: u8, byte: StrayByte)
  | cut_off(at: u8)
  | too_long(size: LongSize, filler: u8)

// Returns the line as it's sent, and the reason if it should be refused.
fn Slip.apply(self, request: Str) -> (List<u8>, Str?) {
  match self {
    :tabs => (request.replace(" ", "\t").into_bytes(), none)
    :mark(at) => (insert_into(request, at, "\u{202e}"), none)
    :control(at, byte) => (insert_into(request, at, [byte]), "bad_line")
    :stray(at, byte) => (insert_into(request, at, [byte]), "bad_line")
    :cut_off(at) => (copy request.bytes[..at % 5], "bad_line")
    :too_long(size, filler) => {
      padding = List.filled(size - 2 * request.size, if filler == '\n' { ' ' } else { filler })
      (concat([request, padding, request]), "too_long")
    }
  }
}

fn insert_into(request: Str, at: Int, extra: [u8]) -> List<u8> {
  cut = at % request.size
  concat([request[..cut], extra, request[cut..]])
}

test "no slip costs anyone their connection, their hand or their turn" (slips: [Slip; 4]) {
  with_server(() => {
    n = give_ann_the_floor()
    typists: List<(Str, Text, Text)> = [
      ("kim", "TELL 7 8", "TEACHER 7 8"),
      ("ann", "SAY {n} 7 8", "ANSWER {n} ann 7 8"),
      ("bob", "SAY {n} 7 8", "ERR not_your_turn"),
    ]

    for (name, request, reply) in typists {
      var lines = List<u8>(), replies = List<Text>()
      for slip in slips {
        (line, refusal) = slip.apply(request)
        lines.append(concat([line, sim.one_of(["\n", "\r\n"])]))
        replies.push(refusal.map(reason => "ERR {reason}") else reply)
      }

      expect send(name, lines) == replies
      speech = replies.filter(line => not line.starts_with("ERR"))
      for (other, _, _) in typists {
        expect receive(other) == if other == name { [] } else { speech }
      }
    }

    expect send("kim", "NEXT\n") == ["FREE {n}", "RANKED {n} bob", "FLOOR {n} bob"]
  })
}
