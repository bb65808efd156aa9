// Tokens, strangers and second connections.
import server/scenarios { write_bytes }
import ../devices { token }
import ../main { with_server }
import ../scripted { receive, send, sign_in }

with scenarios

test "a token says who is connecting" {
  with_server(() => {
    expect sign_in("kim") == ["WELCOME kim teacher"]
    expect sign_in("ann") == ["WELCOME ann pupil"]
  })
}

test "a stranger is turned away" {
  with_server(() => {
    for (line, farewell) in [
      ("HELLO kim", "bad_token"),
      ("ASK Why?", "bad_line"),
      ("HELLO\t{token("kim")}", "bad_line"),
      ("\u{200f}HELLO {token("kim")}", "bad_line"),
    ] {
      reply = write_bytes(line, "{line}\n", 1s)
      expect reply.bytes() == "BYE {farewell}\n"
      expect reply.is_closed()
    }

    expect send("long", "HELLO {"a".repeat(1024)}\n") == ["BYE bad_line"]
  })
}

test "a person's new connection replaces the old one" {
  with_server(() => {
    _ = sign_in("ann")
    expect send("ann again", "HELLO {token("ann")}\n") == ["WELCOME ann pupil"]
    expect receive("ann") == ["BYE replaced"]
    expect receive("ann again") == []
  })
}
