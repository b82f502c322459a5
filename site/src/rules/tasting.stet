// Tries a recipe in every way that a player could time it, by the game's own rules.
import ./forecast { outlook, wait_out }
import ./night { Night }
import ./recipe { Step, sizes_in }
import ./supper { Supper }

// The most ticks between a chase's two holds. Half a second is 25, and a slow page can add a frame
// of five more.
pub const usual_longest_pause = 30

// Whether following the night's recipe always uses every step and earns three stars. The lid's
// largest size counts for as long as it lasts, which is until the lid blows off.
pub fn is_foolproof(night: Night, longest_pause: Size = usual_longest_pause) -> Bool {
  wins_from(Supper(night), night.recipe, longest_pause)
}

fn wins_from(supper: Supper, steps: [Step], longest_pause: Size) -> Bool {
  step = steps.first()
    else return supper.stars() == 3 and supper.stairway.pours == sizes_in(supper.night().recipe)

  endings = endings_of(supper, step, longest_pause) else return false
  endings.all(ending => wins_from(ending, steps[1..], longest_pause))
}

// Each way that a step can leave the supper once the stairs are clear. It's none if a pour might
// not be wanted, or not to be had.
fn endings_of(supper: Supper, step: Step, longest_pause: Size) -> List<Supper>? {
  poured = match step {
    :pour(size) => try after_pour([supper], size)
    :chase(first, second) => {
      leading = try after_pour([supper], first)

      // Otherwise the page would hurry its clock, and the pause would be longer.
      if leading.any(it => outlook(it) != :more_to_pour) { return none }
      try after_pour(leading.flat_map(it => after_pause(it, longest_pause)), second)
    }
  }

  var endings = List<Supper>()
  for it in poured { add_new(edit endings, waited_out(it)) }

  endings
}

// Each supper that can come of holding the lid in one of these, and letting go at this size.
fn after_pour(suppers: [Supper], size: Size) -> List<Supper>? {
  var found = List<Supper>()
  for supper in suppers {
    if not add_releases(edit found, supper, size) { return none }
  }

  found
}

// Returns whether the froth ever got to this size.
fn add_releases(edit found: List<Supper>, take supper: Supper, size: Size) -> Bool {
  var is_reached = false
  supper.press()
  while supper.lid.is_down() {
    if supper.froth() == size {
      add_new(edit found, released(copy supper))
      is_reached = true
    }

    supper.tick()
  }

  is_reached
}

fn after_pause(take supper: Supper, longest_pause: Size) -> List<Supper> {
  var found = List<Supper>()
  for _ in 0..=longest_pause {
    found.push(copy supper)
    supper.tick()
  }

  found
}

// Most timings come to the same thing, which then needs following only once.
fn add_new(edit found: List<Supper>, supper: Supper) {
  if not found.has(supper) { found.push(supper) }
}

fn waited_out(take supper: Supper) -> Supper {
  wait_out(edit supper)
  supper
}

fn released(take supper: Supper) -> Supper {
  supper.release()
  supper
}
