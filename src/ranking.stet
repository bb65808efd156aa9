// Puts raised hands in order. When a hand arrived plays no part, so a fast link can't help.
import ./protocol { Name }

pub data Hand {
  name: Name,
  reaction: Duration,  // From the question's appearing at home to the hand's going up.
  turns_spoken: Int,
  arrived: Moment,
}

// Two reactions that differ by no more than `margin` are too close to call.
pub spec fn is_clearly_quicker(reaction: Duration, other: Duration, margin: Duration) -> Bool {
  other.micros() - reaction.micros() > margin.micros()
}

pub spec fn is_unbeaten(hand: Hand, hands: [Hand], margin: Duration) -> Bool {
  every other in hands {
    not is_clearly_quicker(other.reaction, hand.reaction, margin)
  }
}

// The slowest reaction that could still win against these hands, or none if there are no hands.
//
// Closeness is measured from the quickest hand, and not from one hand to the next. Otherwise a
// chain of close hands could carry a slow one past one that was clearly quicker.
pub fn cutoff(hands: [Hand], margin: Duration) -> Duration? {
  (try hands.min_by(hand => hand.reaction)).reaction + margin
}

// Returns the position of the hand that goes first. The name settles a dead heat, since the order
// of arrival would favor fast links.
pub fn find_first(hands: [Hand], margin: Duration) -> Int? {
  require margin >= 0s

  claim (result is none) == hands.is_empty()

  // No hand was clearly quicker than the one that goes first.
  claim if result is some(at) {
    0 <= at < hands.size and is_unbeaten(hands[at], hands, margin)
  }

  // Of the hands that are too close to call, its owner has spoken least.
  claim if result is some(at) {
    every hand in hands {
      if is_unbeaten(hand, hands, margin) { hands[at].turns_spoken <= hand.turns_spoken }
    }
  }

  slowest = try cutoff(hands, margin)
  hands.find_min_by(
    hand => (hand.reaction > slowest, hand.turns_spoken, hand.reaction, hand.name[..])
  )
}

// The order in which the hands would get the floor, if no more arrived.
pub fn rank(take hands: List<Hand>, margin: Duration) -> List<Hand> {
  require margin >= 0s

  var ranked = List<Hand>()
  while find_first(hands, margin) is some(at) { ranked.push(hands.remove(at)) }
  ranked
}
