// The marks that a recipe puts on the gauge.
import ./moves { released }
import ./recipe { has_step_too_soon, progress }
import ./supper { Supper }

pub table Mark | tag: Str | meaning: Str {
  wait         | "wait"   | "wait for the stairs to clear"
  next         | "next"   | "next in the recipe"
  leader       | "1st"    | "first in the recipe’s chase"
  chaser       | "2nd"    | "second in the recipe’s chase"
}

// The sizes that are marked.
pub fn marks(supper: Supper) -> Map<Size, Mark> {
  // A recipe is only known to win if each step begins on clear stairs, so no mark asks for less.
  claim every _, mark in result {
    if mark is :next | :leader { supper.stairway.surges.is_empty() }
  }

  // The rest of the step is marked, and nothing else.
  claim every size: Size {
    result.has(size)
      == (progress(supper) is :on_step(at, made)
        and supper.night().recipe[at].sizes()[made..].has(size))
  }

  // Only a step's first size has to wait, and only while there's soup on the stairs.
  claim if progress(supper) is :on_step(at, made) {
    every size: Size {
      (result.get(size) == :wait)
        == (made == 0
          and size == supper.night().recipe[at].sizes()[0]
          and not supper.stairway.surges.is_empty())
    }
  }

  var found = Map<Size, Mark>()
  :on_step(at, made) = progress(supper) else return found
  is_clear = supper.stairway.is_still()
  match supper.night().recipe[at] {
    :pour(size) => found[size] = if is_clear { :next } else { :wait }
    :chase(first, second) => {
      found[second] = :chaser
      if made == 0 {
        found[first] = if is_clear { :leader } else { :wait }
      }
    }
  }

  found
}

// The marks and the warning agree. A player who pours the size that's due is told that it came too
// soon just if it was marked "wait", or an earlier step had come too soon.
pub proof fn only_waits_are_too_soon(supper: Supper) {
  require supper.lid.is_down()
  require progress(supper) is :on_step(at, made)
    and supper.night().recipe[at].sizes()[made] == supper.froth()
  claim has_step_too_soon(released(supper))
    == (has_step_too_soon(supper) or marks(supper).get(supper.froth()) == :wait)
}
