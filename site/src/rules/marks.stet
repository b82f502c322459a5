// The marks that a recipe puts on the gauge.
import ./recipe
import ./supper { Supper }

pub table Mark | tag: Str | meaning: Str {
  next         | "next"   | "next in the recipe"
  leader       | "1st"    | "first in the recipe’s chase"
  chaser       | "2nd"    | "second in the recipe’s chase"
}

// The sizes that are marked.
pub fn marks(supper: Supper) -> Map<Size, Mark> {
  // A recipe is only known to win if each step begins on clear stairs, so no mark asks for less.
  claim every _, mark in result {
    if mark is :next | :leader { supper.stairway.surges.is_empty() }
  }

  :on_step(at, still_to_pour) = recipe.progress(supper) else return Map()
  Map.of(still_to_pour, size => match supper.night().recipe[at] {
    :pour(_) => (size, Mark.next)
    :chase(first, _) => (size, if size == first { Mark.leader } else { Mark.chaser })
  })
}
