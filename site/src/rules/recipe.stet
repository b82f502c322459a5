// The witch's recipes, and how far a supper has followed one. Each is a list of steps from a full
// pot.
import ./stairway { on_rafters }
import ./supper { Supper }

// A step begins with the stairs clear. A chase's second pour follows its first at once.
pub type Step = pour(Size) | chase(Size, Size)

// The most ticks between a chase's two holds. Half a second is 25, and a slow page can add a frame
// of five more.
pub const usual_longest_pause = 30

pub fn Step.sizes(self) -> List<Size> {
  match self {
    :pour(size) => [size]
    :chase(first, second) => [first, second]
  }
}

// The size of each pour, in order.
pub fn sizes_in(steps: [Step]) -> List<Size> { steps.flat_map(step => step.sizes()) }

pub fn pours_in(steps: [Step]) -> Int {
  steps.sum(step => if step is :pour(_) { 1 } else { 2 })
}

// `on_step` has the step's position in the recipe, and those of its sizes that are still to pour.
pub type Progress = on_step(Int, List<Size>) | finished | strayed

pub fn progress(supper: Supper) -> Progress {
  spec all = sizes_in(supper.night().recipe)
  spec poured = supper.stairway.pours

  // A blown lid counts as a pour, but never as one of the recipe's, even if it has the right size.
  spec is_followed = on_rafters(supper.stairway.rests) == 0
    and poured.size <= all.size
    and poured == all[..poured.size]
  claim (result == :strayed) == not is_followed
  claim (result == :finished) == (is_followed and poured == all)

  // Pouring just those sizes, in that order, ends a step, and no other step has to end first.
  claim if result is :on_step(at, sizes) {
    0 <= at < supper.night().recipe.size
      and not sizes.is_empty()
      and poured + sizes == sizes_in(supper.night().recipe[..at + 1])
      and poured.size >= sizes_in(supper.night().recipe[..at]).size
  }

  // So the count of pours falls within that step.
  claim if result is :on_step(at, sizes) {
    poured.size + sizes.size == pours_in(supper.night().recipe[..at + 1])
      and poured.size >= pours_in(supper.night().recipe[..at])
  }

  (steps, pours) = (supper.night().recipe, supper.stairway.pours)
  if supper.stairway.amount_at(:rafters) > 0 or not sizes_in(steps).starts_with(pours) {
    return :strayed
  }

  for at in 0..steps.size {
    sizes = sizes_in(steps[..at + 1])
    if sizes.size > pours.size { return :on_step(at, sizes[pours.size..]) }
  }

  :finished
}

// Whether a step's first pour was let go with soup still on the stairs, by a player who hasn't left
// the recipe.
pub fn has_step_too_soon(supper: Supper) -> Bool {
  progress(supper) != :strayed
    and supper.early_pours.any(pour => begins_step(supper.night().recipe, pour))
}

// Whether the pour that has this number is the first of a step.
pub fn begins_step(steps: [Step], pour: Int) -> Bool {
  claim result == any at in 0..steps.size { pours_in(steps[..at]) == pour }

  for at in 0..steps.size {
    if pours_in(steps[..at]) == pour { return true }
  }

  false
}
