// How fast the game's clock runs. The lid and the stairs share it, so its rate changes only how
// many ticks go by in a second, and never what a tick does.
import ./outlook { Outlook }
import ./recipe { usual_longest_pause }
import ./supper { Supper }

const deepest_trickle = 7

// The game's seconds in each real one.
pub fn rate(
  supper: Supper,
  outlook: Outlook,
  ticks_since_pour: Int,
  is_slow: Bool = false,
  is_fast: Bool = false,
) -> F64 {
  claim 0.5 <= result <= 3.0

  // Only slow motion changes how fast froth builds, and nothing hurries a rattle or a blown lid.
  claim if supper.lid != :resting {
    result == (if is_slow and supper.lid.is_down() { 0.5 } else { 1.0 })
  }

  claim if supper.lid == :resting and not is_fast {
    result == (if is_dawdling(supper, outlook) { 2.5 } else { 1.0 })
  }

  // Thirty ticks are 0.6 seconds.
  claim if supper.lid == :resting and is_fast and (ticks_since_pour >= 30 or supper.pot == 0) {
    result == 3.0
  }

  if is_slow and supper.lid.is_down() { return 0.5 }
  if is_fast and is_just_watching(supper, ticks_since_pour) { return 3.0 }
  if is_dawdling(supper, outlook) { 2.5 } else { 1.0 }
}

// A trickle that ran fast before its chaser was poured would get away, so a pour keeps its usual
// pace for as long as a recipe's chase may pause.
fn is_just_watching(supper: Supper, ticks_since_pour: Int) -> Bool {
  supper.lid == :resting and (ticks_since_pour >= usual_longest_pause or not supper.can_press())
}

// Once there's nothing left to decide, the last trickles are hurried along.
fn is_dawdling(supper: Supper, outlook: Outlook) -> Bool {
  supper.lid == :resting
    and (outlook == :enough_on_its_way or supper.pot == 0)
    and supper.stairway.surges.all(surge => surge.depth() <= deepest_trickle)
}

// Switching it on takes no time from a player who's holding the lid or about to chase a pour, and
// never makes anyone wait longer.
pub proof fn fast_soup_does_no_harm(supper: Supper, outlook: Outlook, ticks: Int, is_slow: Bool) {
  spec with_it = rate(supper, outlook, ticks, is_slow: is_slow, is_fast: true)
  spec without = rate(supper, outlook, ticks, is_slow: is_slow, is_fast: false)
  claim if supper.lid != :resting or (supper.can_press() and ticks < 30) { with_it == without }
  claim with_it >= without
}
