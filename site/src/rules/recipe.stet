// The witch's recipes, and how far a supper has followed one. Each is a list of steps from a full
// pot.
import ./stairway { on_rafters }
import ./supper { Supper }

// A step begins with the stairs clear. A chase's second pour follows its first at once.
pub type Step = pour(Size) | chase(Size, Size)

// The most ticks between a chase's two holds. Half a second is 25, and a slow page can add a frame
// of five more.
pub const usual_longest_pause = 30

pub fn Step.sizes(self) -> List<Size> {
  match self {
    :pour(size) => [size]
    :chase(first, second) => [first, second]
  }
}

// The size of each pour, in order.
pub fn sizes_in(steps: [Step]) -> List<Size> { steps.flat_map(step => step.sizes()) }

// A player's place in a recipe. `on_step` has the step's position, and how many of its pours have
// been made. That's 0 as the step begins, and 1 in the middle of a chase.
pub type Progress = on_step(Int, Int) | finished | strayed

pub fn progress(supper: Supper) -> Progress {
  spec all = sizes_in(supper.night().recipe)
  spec poured = supper.stairway.pours

  // A blown lid counts as a pour, but never as one of the recipe's, even if it has the right size.
  spec is_followed = on_rafters(supper.stairway.rests) == 0
    and poured.size <= all.size
    and poured == all[..poured.size]
  claim (result == :strayed) == not is_followed
  claim (result == :finished) == (is_followed and poured == all)

  // The pours so far are all of the steps before this one, and some of this one but not all.
  claim if result is :on_step(at, made) {
    is_place(supper.night().recipe, at, made)
      and poured == sizes_before(supper.night().recipe, at, made)
  }

  (steps, pours) = (supper.night().recipe, supper.stairway.pours)
  if supper.stairway.amount_at(:rafters) > 0 or not sizes_in(steps).starts_with(pours) {
    return :strayed
  }

  place_after(steps, pours.size)
}

spec fn is_place(steps: [Step], at: Int, made: Int) -> Bool {
  0 <= at < steps.size and 0 <= made < steps[at].sizes().size
}

// The sizes that a player at that place has poured.
spec fn sizes_before(steps: [Step], at: Int, made: Int) -> [Size] {
  require is_place(steps, at, made)

  steps[..at].flat_map(step => step.sizes()) + steps[at].sizes()[..made]
}

// The place of a player who has made this many of the recipe's pours.
fn place_after(steps: [Step], pours: Size) -> Progress {
  spec all = steps.flat_map(step => step.sizes())
  claim result != :strayed and (result == :finished) == (pours >= all.size)
  claim if result is :on_step(at, made) {
    is_place(steps, at, made) and sizes_before(steps, at, made) == all[..pours]
  }

  // No step's beginning is missed.
  claim (result is :on_step(_, 0))
    == any at in 0..steps.size { sizes_before(steps, at, 0).size == pours }

  var made = pours
  for at, step in steps {
    invariant steps[..at].flat_map(it => it.sizes()).size + made == pours

    in_step = step.sizes().size
    if made < in_step { return :on_step(at, made) }
    made -= in_step
  }

  :finished
}

// Whether a step's first pour was let go with soup still on the stairs, by a player who hasn't left
// the recipe.
pub fn has_step_too_soon(supper: Supper) -> Bool {
  steps = supper.night().recipe
  progress(supper) != :strayed
    and supper.pours_on_busy_stairs.any(pour => place_after(steps, pour) is :on_step(_, 0))
}
