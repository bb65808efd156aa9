// Helpers for a scene that writes each device's lines itself, on a connection that's named for its
// person. Nothing is sent unless the scene sends it. So no ping is answered, a pupil with no hand
// is waited for until the limit, and one who sends nothing for a minute is dropped.
import net
import server/scenarios { close, start, wait, write_bytes }
import ./devices { token }

pub const all_pupils: List<Str> = ["ann", "bob", "cat"]

// ## Lines

// Sends text on the named connection, which stays open, and returns the lines that soon arrive.
// A save to the simulated disk takes about 15 ms.
pub fn exchange(connection: Str, text: [u8]) -> List<Text> {
  write_bytes(connection, text, 50ms).bytes().utf8_lossy().lines().map(line => copy line)
}

// As `exchange`, but without the pings.
pub fn send(connection: Str, text: [u8]) -> List<Text> {
  exchange(connection, text).filter(line => not line.starts_with("PING "))
}

pub fn receive(connection: Str) -> List<Text> { send(connection, "") }

pub fn ping_times(lines: [Text]) -> List<Int> {
  lines.filter_map(line => (try line.strip_prefix("PING ")).to_int())
}

// ## Coming and going

pub fn sign_in(name: Str) -> List<Text> { send(name, "HELLO {token(name)}\n") }

// Unlike a named connection, this one can be written to without being read from.
pub fn sign_in_deaf(name: Str) -> net.Conn {
  socket = net.connect("127.0.0.1", 8090) catch _ { panic("the relay is listening") }
  expect Net.write(socket, "HELLO {token(name)}\n") is :sent
  socket
}

// Signs in the pupils and then Kim, so that she has no JOINED lines to read.
pub fn gather(pupils: [Str]) {
  for name in pupils { expect sign_in(name) == ["WELCOME {name} pupil"] }
  expect sign_in("kim") == ["WELCOME kim teacher"]
}

// Signs the pupils in while Kim is there, and has her read that they joined.
pub fn rejoin(pupils: [Str]) {
  for name in pupils { expect sign_in(name) == ["WELCOME {name} pupil"] }
  expect receive("kim") == pupils.map(name => "JOINED {name}")
}

pub fn leave(name: Str) {
  close(name)
  expect receive("kim") == ["LEFT {name}"]
}

// The old connection has gone by the time that the new one signs in.
pub fn reconnect(name: Str) -> List<Text> {
  close(name)
  wait(100ms)
  sign_in(name)
}

// Starts the relay again, after shutting it down if it's still running. These connections were
// open, and only Kim signs in again.
pub fn restart(connections: [Str] = ["kim", "ann", "bob"], settings: [Text] = []) {
  for name in connections { close(name) }
  start(settings)
  expect sign_in("kim") == ["WELCOME kim teacher"]
}

// ## Questions

// Kim asks a question, and the listeners read it. Returns its number.
pub fn ask(text: Str = "What is 7 x 8?", listeners: [Str] = []) -> Int {
  [line] = send("kim", "ASK {text}\n") else panic("not one reply")
  number = line.split(' ').get(1)?.to_int() else panic("no number")
  expect line == "QUESTION {number} {text}"
  for name in listeners { expect receive(name) == [line] }
  number
}

pub fn gather_and_ask(pupils: [Str]) -> Int {
  gather(pupils)
  ask(listeners: pupils)
}

// Each pupil's clock reads 0 as the question appears.
pub fn send_seen(pupils: [Str], n: Int) {
  for name in pupils { expect send(name, "SEEN {n} 0\n") == [] }
}

// Returns what the pupil is sent. The hand goes up in real time, as on an honest clock.
pub fn react(name: Str, n: Int, ms: Int, seen: Int = 0) -> List<Text> {
  wait(ms * 1ms)
  send(name, "SEEN {n} {seen}\nHAND {n} {seen + ms}\n")
}

// Ann holds the floor, and Bob's hand is next. Returns the question's number.
pub fn give_ann_the_floor() -> Int {
  n = gather_and_ask(["ann", "bob"])
  _ = react("ann", n, 300)
  _ = react("bob", n, 700)
  for name in ["kim", "ann"] { expect receive(name).last() == "FLOOR {n} ann" }
  n
}

// ## What was said

// In kilobytes. Anyone who falls further behind is disconnected.
pub type Backlog = Int where 0 <= it <= 250

// The teacher says about this many kilobytes. A link that isn't read from is full after 64.
pub fn lecture(kilobytes: Size, listeners: [Str]) {
  for batch in List.filled(kilobytes, "TELL {"a".repeat(1000)}\n").chunks(32) {
    _ = send("kim", batch.join(""))
    for name in listeners { _ = receive(name) }
  }
}

// Gets it through the teacher's connection, on which nothing may be waiting.
pub fn record_id() -> Int {
  [line, _] = send("kim", "RECAP 1000000\n") else panic("not an empty recap")
  line.split(' ').get(1)?.to_int() else panic("no id")
}

// What a recap of the whole record looks like.
pub fn whole_recap(id: Int, lines: [Text]) -> List<Text> {
  var recap: List<Text> = ["RECORD {id} {lines.size}"]
  for i, line in lines { recap.push("ENTRY {i + 1} {line}") }
  recap + ["END"]
}

// Each remark is its own number.
pub fn make_remarks(first: Int, last: Int) {
  for batch in List.filled_by(last - first + 1, i => first + i).chunks(1000) {
    requests = batch.map(number => "TELL {number}\n").join("")
    heard = requests.replace("TELL", "TEACHER")
    reply = scenarios.write_bytes_until("kim", requests, 5s, each => each.bytes() == heard)
    expect reply.bytes() == heard
  }
}

pub fn expect_remarks(id: Int, total: Int, after: Int, first: Int, last: Int) {
  entries = List.filled_by(last - first + 1, i => "ENTRY {first + i} TEACHER {first + i}\n")
  expect send("kim", "RECAP {after}\n").join("\n") == "RECORD {id} {total}\n{entries.join("")}END"
}

// Each pupil's name and count of turns.
pub fn turns_on_roll() -> List<Text> {
  send("kim", "ROLL\n").filter_map(line => {
    ["PUPIL", name, _, turns, ..] = line.words().list() else return none
    "{name} {turns}"
  })
}
