// The stars that a player keeps on leaving a supper before it's over.
import ./moves { after_waiting, called_off, ticked, wait_out }
import ./supper { Stars, Supper }

// What a supper earns if the player leaves it now. A hold is called off, and the rest plays out.
pub fn stars_on_leaving(supper: Supper) -> Stars {
  claim terminates
  claim never panics
  claim result == after_waiting(called_off(supper)).stars()

  // Leaving never costs a pour, or takes one back.
  claim if result >= 2 {
    (result == 3) == (supper.stairway.pours.size <= supper.night().par)
  }

  var future = called_off(supper)
  wait_out(edit future)
  future.stars()
}

// Leaving earns the same during a hold as without it, the same a tick later as now, and in the end
// just the supper's own stars. So it never earns more or fewer than waiting would.
pub proof fn leaving_is_like_waiting(supper: Supper) {
  claim stars_on_leaving(supper) == stars_on_leaving(called_off(supper))
  claim if not supper.lid.is_down() { stars_on_leaving(supper) == stars_on_leaving(ticked(supper)) }
  claim if not supper.is_stirring() { stars_on_leaving(supper) == supper.stars() }
}
