// How fast the game's clock runs. The lid and the stairs share it, so its rate changes only how
// many ticks go by in a second, and never what a tick does.
import ./forecast { Outlook }
import ./supper { Supper }

const deepest_trickle = 7

// The game's seconds in each real one.
pub fn rate(supper: Supper, outlook: Outlook, is_slow: Bool = false) -> F64 {
  // Only slow motion changes how fast froth builds, and nothing hurries a rattle or a blown lid.
  claim if supper.lid != :resting {
    result == (if is_slow and supper.lid.is_down() { 0.5 } else { 1.0 })
  }

  claim if supper.lid == :resting {
    result == (if is_dawdling(supper, outlook) { 2.5 } else { 1.0 })
  }

  if is_slow and supper.lid.is_down() { return 0.5 }
  if is_dawdling(supper, outlook) { 2.5 } else { 1.0 }
}

// Once there's nothing left to decide, the last trickles are hurried along.
fn is_dawdling(supper: Supper, outlook: Outlook) -> Bool {
  supper.lid == :resting
    and (outlook == :enough_on_its_way or supper.pot == 0)
    and supper.stairway.surges.all(surge => surge.depth() <= deepest_trickle)
}
