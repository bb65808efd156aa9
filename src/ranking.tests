fn hand(name: Name, reaction: Duration, turns_spoken: Int = 0) -> Hand {
  Hand { name, reaction, turns_spoken, arrived: Moment.epoch() }
}

fn order(hands: [Hand]) -> Text { rank(copy hands, 50ms).map(each => "{each.name}").join(" ") }

expect order([]) == ""

test "a clearly quicker hand wins, however much its owner has spoken" {
  expect order([hand("ann", 351ms), hand("bob", 300ms, turns_spoken: 99)]) == "bob ann"
}

test "when it's too close to call, the child who has spoken least goes first" {
  expect order([hand("bob", 300ms, turns_spoken: 1), hand("cat", 350ms)]) == "cat bob"
}

test "between equal speakers the quicker goes first, and then the first by name" {
  expect order([hand("ann", 301ms), hand("cat", 300ms), hand("bob", 300ms)]) == "bob cat ann"
}

test "a chain of close hands doesn't carry a slow one to the front" {
  hands = [hand("ann", 300ms, 2), hand("bob", 340ms, 1), hand("cat", 380ms, 0)]
  expect order(hands) == "bob ann cat"
}

test "nobody is ranked behind a clearly slower hand, whatever order they arrive in" (
  draws: List<(u8, u8)>,
) {
  hands = List.filled_by(draws.size, i => hand("pupil{i}", Int(draws[i].0) * 1ms, draws[i].1 % 3))
  ranked = rank(hands, 50ms)
  expect ranked.size == hands.size and hands.all(each => ranked.has(each))
  expect ranked == rank(hands.reversed(), 50ms)
  for at, later in ranked {
    expect ranked[..at].all(earlier => earlier.reaction - later.reaction <= 50ms)
  }
}
