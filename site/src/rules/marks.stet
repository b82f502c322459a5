// The marks that a recipe puts on the gauge.
import ./moves { released }
import ./recipe { Step, begins_step, has_step_too_soon, pours_in, progress, sizes_in }
import ./supper { Supper }

pub table Mark | tag: Str | meaning: Str {
  wait         | "wait"   | "wait for the stairs to clear"
  next         | "next"   | "next in the recipe"
  leader       | "1st"    | "first in the recipe’s chase"
  chaser       | "2nd"    | "second in the recipe’s chase"
}

// The sizes that are marked.
pub fn marks(supper: Supper) -> Map<Size, Mark> {
  // A recipe is only known to win if each step begins on clear stairs, so no mark asks for less.
  claim every _, mark in result {
    if mark is :next | :leader { supper.stairway.surges.is_empty() }
  }

  // The rest of the step is marked, and nothing else.
  claim every size: Size {
    result.has(size) == (progress(supper) is :on_step(_, sizes) and sizes.has(size))
  }

  // Only a step's first size has to wait, and only while there's soup on the stairs.
  claim if progress(supper) is :on_step(at, sizes) {
    every size: Size {
      (result.get(size) == :wait)
        == (size == sizes[0]
          and is_unbegun(supper.night().recipe[at], sizes)
          and not supper.stairway.surges.is_empty())
    }
  }

  var found = Map<Size, Mark>()
  :on_step(at, still_to_pour) = progress(supper) else return found
  is_clear = supper.stairway.is_still()
  match supper.night().recipe[at] {
    :pour(size) => found[size] = if is_clear { :next } else { :wait }
    :chase(first, second) => {
      found[second] = :chaser
      if still_to_pour.size == 2 {
        found[first] = if is_clear { :leader } else { :wait }
      }
    }
  }

  found
}

spec fn is_unbegun(step: Step, still_to_pour: [Size]) -> Bool {
  step is :pour(_) or still_to_pour.size == 2
}

// The marks and the warning agree. A player who pours the size that's due is told that it came too
// soon just if it was marked "wait", or an earlier step had come too soon.
pub proof fn only_waits_are_too_soon(supper: Supper) {
  require supper.lid.is_down()
  require progress(supper) is :on_step(_, sizes) and sizes[0] == supper.froth()
  claim has_step_too_soon(released(supper))
    == (has_step_too_soon(supper) or marks(supper).get(supper.froth()) == :wait)

  spec (steps, pours) = (supper.night().recipe, supper.stairway.pours)
  if progress(supper) is :on_step(at, sizes) {
    prove steps == steps[..at + 1] + steps[at + 1..]

    // If any step begins with this pour, it's the one that the player is on.
    prove every other in 0..steps.size {
      if pours_in(steps[..other]) == pours.size { pours_in(steps[..at]) == pours.size }
    } by {
      if other <= at {
        takes_more_pours(steps, other, at)
      } else {
        takes_more_pours(steps, at + 1, other)
      }
    }

    prove begins_step(steps, pours.size) == is_unbegun(steps[at], sizes)
  }
}

proof fn takes_more_pours(steps: [Step], fewer: Int, more: Int) {
  require 0 <= fewer <= more <= steps.size
  claim pours_in(steps[..fewer]) <= pours_in(steps[..more])
}
