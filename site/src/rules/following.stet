// What it means to follow a recipe, at any timing that's allowed. Only claims use this.
import ./moves { after_waiting, pressed, released, ticked }
import ./recipe { Step, sizes_in }
import ./supper { Supper }

// Whether every way of following these steps ends with three stars, after just the recipe's pours.
pub spec fn always_wins(supper: Supper, steps: [Step], longest_pause: Size) -> Bool {
  step = steps.first()
    else return supper.stars() == 3 and supper.stairway.pours == sizes_in(supper.night().recipe)

  is_never_stuck(supper, step, longest_pause) and every poured: Supper {
    if can_follow(supper, step, longest_pause, poured) {
      always_wins(after_waiting(poured), steps[1..], longest_pause)
    }
  }
}

// Whether the lid can be held until the froth has each of the step's sizes, however it's timed.
pub spec fn is_never_stuck(supper: Supper, step: Step, longest_pause: Size) -> Bool {
  match step {
    :pour(size) => gets_to(pressed(supper), size)
    :chase(first, second) => gets_to(pressed(supper), first) and every leading: Supper {
      if can_let_go(pressed(supper), first, leading) {
        every pause in 0..=longest_pause { gets_to(pressed(after_ticks(leading, pause)), second) }
      }
    }
  }
}

pub spec fn gets_to(held: Supper, size: Size) -> Bool {
  decreases held.stir_left()

  held.lid.is_down()
    and (held.froth() == size or (ticked(held) returns _ and gets_to(ticked(held), size)))
}

// Whether a player who takes this step could leave the supper like this as its last pour goes.
pub spec fn can_follow(supper: Supper, step: Step, longest_pause: Size, poured: Supper) -> Bool {
  match step {
    :pour(size) => can_let_go(pressed(supper), size, poured)
    :chase(first, second) => any leading: Supper {
      can_let_go(pressed(supper), first, leading) and any pause in 0..=longest_pause {
        can_let_go(pressed(after_ticks(leading, pause)), second, poured)
      }
    }
  }
}

// Whether this comes of letting go at some tick of the hold when the froth has this size.
pub spec fn can_let_go(held: Supper, size: Size, poured: Supper) -> Bool {
  decreases held.stir_left()

  held.lid.is_down()
    and ((held.froth() == size and poured == released(held))
      or (ticked(held) returns _ and can_let_go(ticked(held), size, poured)))
}

pub spec fn after_ticks(supper: Supper, ticks: Int) -> Supper {
  if ticks <= 0 { supper } else { ticked(after_ticks(supper, ticks - 1)) }
}
