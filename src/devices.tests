// Helpers for a scene whose devices run by themselves, over links that take time. src/main.tests
// says when to use them. Times are in milliseconds, and the devices act every 10.
import net
import server/scenarios

const tick = 10

pub fn token(name: Str) -> Text { "{name}-0123456789abcdef" }

// A line, and when it reaches the end of its link.
data Line { text: Text, due: Int }

// A pupil's device answers pings, and stamps each question and hand with an honest clock.
pub type Device {
  pub delay: Int = 0,         // Each way.
  pub reaction: Int? = none,  // With none, the hand stays down.
  pub is_clock_stopped: Bool = false,
  asleep_until: Int = 0,
  held_until: Int = 0,  // No line reaches the relay before this.
  socket: net.Conn? = none,
  down: Deque<Line> = Deque(),
  up: Deque<Line> = Deque(),
  clock: Int = 5_000_000,
  question: Text = "",
  hand_due: Int? = none,
  heard: List<Line> = [],
}

fn Device.send(edit self, text: Str, now: Int) { @up.push_back(Line { text, due: now + @delay }) }

fn Device.act(edit self, is_pupil: Bool, now: Int) {
  @read_socket(now)
  if now >= @asleep_until { @run_program(is_pupil, now) }
  @write_socket(now)
}

fn Device.run_program(edit self, is_pupil: Bool, now: Int) {
  while @down.first()?.due is some(due) and due <= now and @down.pop_front() is some(line) {
    match line.text.words().list() {
      ["PING", sent] => {
        @send("PONG {sent} {@clock}", now)
        continue
      }
      ["QUESTION", number, ..] if is_pupil => {
        @question = number
        @hand_due = @reaction.map(reaction => now + reaction)
        @send("SEEN {number} {@clock}", now)
      }
      else => {}
    }

    @heard.push(line)
  }

  if @hand_due == now { @send("HAND {@question} {@clock}", now) }
  if not @is_clock_stopped { @clock += tick }
}

fn Device.read_socket(edit self, now: Int) {
  var bytes = List<u8>()
  if @socket is some(socket) { _ = Net.read_some(socket, edit bytes, 4096) }
  for text in bytes.utf8_lossy().lines() { @down.push_back(Line { text, due: now + @delay }) }
}

fn Device.write_socket(edit self, now: Int) {
  if now < @held_until { return }
  while @up.first()?.due is some(due) and due <= now and @up.pop_front() is some(line) {
    if @socket is none {
      @socket = net.connect("127.0.0.1", 8090) catch _ { panic("no relay") }
    }

    if @socket is some(socket) { _ = Net.write(socket, "{line.text}\n") }
  }
}

// Kim teaches Ann, Bob and Cat.
pub type Class { devices: Map<Text, Device> = Map(), pub readonly now: Int = 0 }

pub fn Class.new() -> Class {
  var class = Class {}
  for name in ["kim", "ann", "bob", "cat"] { class.devices[name] = Device {} }
  class
}

pub fn Class.device(self, name: Str) -> edit Device { @devices.get(name) else panic("no device") }

pub fn Class.run_for(edit self, length: Int) {
  for _ in 0..length / tick {
    for name in @devices.keys() { @device(name).act(is_pupil: name != "kim", @now) }
    scenarios.wait(tick * 1ms)
    @now += tick
  }
}

pub fn Class.send(edit self, name: Str, text: Str) { @device(name).send(text, @now) }
pub fn Class.join(edit self, name: Str) { @send(name, "HELLO {token(name)}") }

// Signs the pupil in on a second connection, "{name} again", and leaves the first open.
pub fn Class.join_again(edit self, name: Str) {
  @devices["{name} again"] = Device { clock: @device(name).clock }
  @send("{name} again", "HELLO {token(name)}")
}

// The device's clock stops meanwhile, and its lines wait for it.
pub fn Class.sleep(edit self, name: Str, length: Int) { @device(name).asleep_until = @now + length }

// The link to the relay stalls.
pub fn Class.hold(edit self, name: Str, length: Int) { @device(name).held_until = @now + length }

// Whatever is on the link is lost, and the relay notices at once.
pub fn Class.leave(edit self, name: Str) {
  edit device = @device(name)
  if device.socket.take() is some(socket) { Net.close(socket) }
  device.down.clear()
  device.up.clear()
}

// Everyone joins, and the pupils answer pings for 12 s.
pub fn Class.gather(edit self) {
  for name in @devices.keys() { @join(name) }
  @run_for(12_000)
  for name in @devices.keys() { _ = @heard(name) }
}

// Kills the relay and starts it again. Only these people reconnect.
pub fn Class.restart(edit self, rejoining: [Str]) {
  scenarios.kill()
  for name in @devices.keys() { @leave(name) }
  scenarios.start([])
  for name in rejoining { @join(name) }
}

// Asks a question, and returns its number `length` later.
pub fn Class.ask(edit self, length: Int) -> Text {
  @send("kim", "ASK What is 7 x 8?")
  @run_for(length)
  question = @device("kim").heard.last_where(line => line.text.starts_with("QUESTION "))
  question?.text.split(' ').get(1) else panic("no question")
}

// The lines that a device has had since it was last asked, apart from pings.
pub fn Class.heard_with_questions(edit self, name: Str) -> List<Text> {
  replace(edit @device(name).heard, []).map(line => line.text)
}

// The same, apart from questions too.
pub fn Class.heard(edit self, name: Str) -> List<Text> {
  @heard_with_questions(name).filter(text => not text.starts_with("QUESTION "))
}

// Runs for `length`. Kim has to get these lines as it ends, give or take a few ticks, and no
// others.
pub fn Class.expect_kim_gets(edit self, length: Int, lines: [Text]) {
  @run_for(length - tick)
  expect @heard("kim") == []
  @run_for(3 * tick)
  expect @heard("kim") == lines
}

pub fn Class.expect_one_floor(edit self, floor: Str) {
  for name in ["ann", "bob", "cat"] {
    expect @heard(name).filter(line => line.starts_with("FLOOR ")) == [floor]
  }
}

// A reaction that's timed by its lines' arrivals may be out by a few milliseconds, since the
// simulated network's own calls take time.
pub fn Class.expect_raised(edit self, n: Str, name: Str, reaction: Int) {
  start = "RAISED {n} {name} "
  times = @heard("kim").filter_map(line => (try line.strip_prefix(start)).to_int())
  expect times.size == 1 and reaction - 5 <= times[0] <= reaction + 5
}
