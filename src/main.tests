// A scene runs the real main on a simulated network, disk and clock. This file starts the relay for
// them, and src/scenes has a file of them for each subject.
//
// A scene plays the class in one of two ways, and doesn't mix them:
// - To test what a line is answered with, write each line by hand, with src/scripted.tests. That
//   also suits bad lines, full links and callers who act at once.
// - If it matters how long a link takes, or that pings are answered, use the `Class` of
//   src/devices.tests, whose devices run by themselves.
import server/scenarios { checkpoint, send_sigterm, start, wait }
import ./devices { token }
import ./scripted { receive, sign_in }

pub fn class_setting(names: [Str]) -> Text {
  "TOKENS={names.map(name => "{name}:{token(name)}").join(",")}"
}

pub fn with_server(flags: [Str] = [], scenario: fn()) {
  tokens = class_setting(["kim", "ann", "bob", "cat"])
  var settings: List<Str> = [tokens, "--listen", "127.0.0.1:8090", "--teacher", "kim"]
  settings.extend(flags)
  scenarios.run(main, settings: settings, () => {
    outwait_absentees()
    scenario()
  })
}

pub fn with_record(scenario: fn()) { with_server(["--record", "lessons/year-3"], scenario) }

// For a minute after a start, each question waits for the pupils who haven't joined.
pub fn outwait_absentees() { wait(61s) }

// ## Starting and stopping

test "the relay won't start with a bad class list" with scenarios {
  class = each("ann:{token("ann")}", "kim:{token("kim")},ann lee:{token("ann")}")
  scenarios.run(main, autostart: false, settings: ["TOKENS={class}"], () => {
    since = checkpoint()
    _ = start(["--listen", "127.0.0.1:8090", "--teacher", "kim"])
    expect since.exit_codes() == [2]
  })
}

test "the relay won't start with a bad span of time" with scenarios {
  flag = "{each("--margin", "--shortest-reaction")}={each("-1ms", "soon")}"
  scenarios.run(main, autostart: false, settings: ["TOKENS=kim:{token("kim")}"], () => {
    since = checkpoint()
    _ = start(["--listen", "127.0.0.1:8090", "--teacher", "kim", flag])
    expect since.exit_codes() == [2]
  })
}

test "a shutdown says goodbye" with scenarios {
  with_server(() => {
    _ = sign_in("ann")
    since = checkpoint()
    send_sigterm()
    expect since.exit_codes() == [0]
    expect receive("ann") == ["BYE stopping"]
  })
}
