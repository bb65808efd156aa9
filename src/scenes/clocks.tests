// Devices that sleep, and the relay's own clock.
import server/scenarios { move_clock, wait }
import ../devices { Class, token }
import ../main { with_server }
import ../scripted { exchange, ping_times }

with scenarios

test "a device that sleeps on a slow link doesn't beat a quicker hand" {
  (delay, stays_stopped) = (each(1200, 1400), each(false, true))
  with_server(() => {
    var class = Class()
    class.device("ann").delay = delay
    class.device("ann").reaction = 14_000
    class.device("bob").delay = 1400
    class.device("bob").reaction = 12_000
    class.gather()
    n = class.ask(delay + 1000)
    class.sleep("ann", 10_000)
    class.device("ann").is_clock_stopped = stays_stopped
    class.run_for(16_000)
    class.expect_raised(n, "ann", 14_000)
    class.expect_one_floor("FLOOR {n} bob")
  })
}

test "a device that slept before it showed the question is timed by its clock" {
  (held_from, held_for) = each((410, 800), (10, 600))
  with_server(() => {
    var class = Class()
    class.device("ann").reaction = 400
    class.device("cat").reaction = 700
    class.gather()
    for name in ["ann", "cat"] { class.leave(name) }
    class.sleep("ann", 65_000)
    class.run_for(1000)
    n = class.ask(69_000)

    // She sees the question 10 ms after she joins.
    for name in ["ann", "cat"] { class.join(name) }
    class.run_for(held_from)
    class.hold("ann", held_for)
    class.run_for(2000)
    expect class.heard("kim").has("RAISED {n} ann 400")
    class.expect_one_floor("FLOOR {n} ann")
  })
}

// A device acts every 10 ms, so these are in hundredths of a second.
type Delay = Int where 0 <= it <= 150

type Moments = Int where 2 <= it <= 1200

// It lasts for the round trip, the time between pings and `extra` more, so a pong has to show it.
data Sleep {
  is_before_question: Bool,
  awake_before: Moments,
  extra: Moments,
  awake_after: Moments,
  stops_clock_for_good: Bool,
}

test "on any steady link within the limit, a sleep that a pong can show changes no reaction" (
  delay: Delay,
  sleep: Sleep,
) {
  with_server(() => {
    (away, before, after) = (10 * delay, 10 * sleep.awake_before, 10 * sleep.awake_after)
    length = 2 * away + 1100 + 10 * sleep.extra
    var class = Class(), reaction = before + length + after
    class.device("ann").delay = away
    if not sleep.is_before_question { class.device("ann").reaction = reaction }
    class.gather()

    var n = class.ask(away + before)
    class.sleep("ann", length)
    class.device("ann").is_clock_stopped = sleep.stops_clock_for_good
    class.run_for(length + after)
    if sleep.is_before_question {
      reaction = 400
      class.device("ann").reaction = reaction
      n = class.ask(away + reaction)
    }

    class.run_for(away + 100)
    class.expect_raised(n, "ann", reaction)
  })
}

test "pings keep steady time, even if the machine's date is changed" {
  with_server(() => {
    [first] = ping_times(exchange("ann", "HELLO {token("ann")}\n")) else panic("no ping")
    move_clock(-1h)
    wait(2s)
    expect ping_times(exchange("ann", "")) == [first + 1000, first + 2000]
  })
}
