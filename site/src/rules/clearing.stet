// Why the stairs always clear: the way that the soup still has to go gets shorter with every tick.
// Only claims use this.
import ./surge { Surge }
import ./tower { Landing }
import ./ways { leaps_onto, turns_onto }

// A surge may divide at every fork, so this counts both ways down from each.
pub spec fn way_left(surges: [Surge]) -> Int {
  surges.sum(it => max(it.staircase.length - it.distance, 0) + length_below(it.staircase))
}

// The length of all the staircases that can be reached from a landing.
pub spec fn length_below(landing: Landing) -> Int {
  decreases Landing.all.size - Int(landing)
  claim result >= 0

  turning = if turns_onto(landing) is some(next) { next.length + length_below(next) } else { 0 }
  leaping = if leaps_onto(landing) is some(next) { next.length + length_below(next) } else { 0 }
  turning + leaping
}
