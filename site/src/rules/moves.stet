// The small ways of moving a supper on, for code and claims that look ahead. Each but `wait_out`
// returns what would come of the move, and leaves the caller's value as it was.
import ./stairway { Stairway }
import ./supper { Supper }

pub fn pressed(take supper: Supper) -> Supper {
  supper.press()
  supper
}

pub fn released(take supper: Supper) -> Supper {
  supper.release()
  supper
}

pub fn called_off(take supper: Supper) -> Supper {
  claim not result.lid.is_down() and identical(result.stairway, old supper.stairway)

  supper.simmer_down()
  supper
}

pub fn ticked(take supper: Supper) -> Supper {
  supper.tick()
  supper
}

// The supper once nothing more would change by itself.
pub spec fn after_waiting(supper: Supper) -> Supper {
  decreases supper.stir_left()

  if supper.is_stirring() and ticked(supper) returns _ {
    after_waiting(ticked(supper))
  } else {
    supper
  }
}

pub fn waited_out(take supper: Supper) -> Supper {
  claim result == after_waiting(old supper)

  wait_out(edit supper)
  supper
}

pub fn wait_out(edit supper: Supper) {
  while supper.is_stirring() {
    invariant after_waiting(supper) == after_waiting(old supper)
    invariant if not old supper.lid.is_down() {
      not supper.lid.is_down() and supper.stairway.pours == old supper.stairway.pours
    }

    decreases supper.stir_left()

    supper.tick()
  }
}

// The stairs once they've cleared, if nothing more is poured.
pub fn settled(take stairway: Stairway) -> Stairway {
  stairway.settle()
  stairway
}
