// Tries a recipe in every way that a player could time it, by the game's own rules.
import ./following { after_ticks, always_wins, can_follow, can_let_go, gets_to, is_never_stuck }
import ./moves { after_waiting, pressed, released, waited_out }
import ./night { Night }
import ./outlook { outlook_for }
import ./recipe { Step, sizes_in, usual_longest_pause }
import ./supper { Supper }

// Whether following the night's recipe always uses every step and earns three stars. The lid's
// largest size counts for as long as it lasts, which is until the lid blows off.
pub fn is_foolproof(night: Night, longest_pause: Size = usual_longest_pause) -> Bool {
  claim if result { always_wins(Supper(night), night.recipe, longest_pause) }

  wins_from(Supper(night), night.recipe, longest_pause)
}

fn wins_from(supper: Supper, steps: [Step], longest_pause: Size) -> Bool {
  claim if result { always_wins(supper, steps, longest_pause) }

  step = steps.first()
    else return supper.stars() == 3 and supper.stairway.pours == sizes_in(supper.night().recipe)

  poured = after_step(supper, step, longest_pause) else return false
  endings = after_clearing(poured)
  for at, ending in endings {
    invariant every it in endings[..at] { always_wins(it, steps[1..], longest_pause) }

    if not wins_from(ending, steps[1..], longest_pause) { return false }
  }

  true
}

// Each way that a step can leave the supper as its last pour goes. It's none if a pour might not be
// wanted, or not to be had.
fn after_step(supper: Supper, step: Step, longest_pause: Size) -> List<Supper>? {
  claim result is none or is_never_stuck(supper, step, longest_pause)
  claim if result is some(all) {
    every it: Supper {
      if can_follow(supper, step, longest_pause, it) { all.has(it) }
    }
  }

  match step {
    :pour(size) => after_pour([supper], size)
    :chase(first, second) => {
      leading = try after_pour([supper], first)

      // Otherwise the page would hurry its clock, and the pause would be longer.
      if leading.any(it => outlook_for(it) != :more_to_pour) { return none }
      after_pour(after_pause(leading, longest_pause), second)
    }
  }
}

fn after_clearing(suppers: [Supper]) -> List<Supper> {
  claim every it in suppers { result.has(after_waiting(it)) }

  var found = List<Supper>()
  for supper in suppers { add_new(edit found, waited_out(supper)) }

  found
}

// Each supper that can come of holding the lid in one of these, and letting go at this size.
fn after_pour(suppers: [Supper], size: Size) -> List<Supper>? {
  claim result is none or every supper in suppers { gets_to(pressed(supper), size) }
  claim if result is some(all) {
    every supper in suppers {
      every it: Supper {
        if can_let_go(pressed(supper), size, it) { all.has(it) }
      }
    }
  }

  var found = List<Supper>()
  for supper in suppers {
    if not add_releases(edit found, pressed(copy supper), size) { return none }
  }

  found
}

// Returns whether the froth ever got to this size.
fn add_releases(edit found: List<Supper>, take supper: Supper, size: Size) -> Bool {
  claim result == gets_to(old supper, size)
  claim every it: Supper {
    found.has(it) == (old found.has(it) or can_let_go(old supper, size, it))
  }

  var is_reached = false
  while supper.lid.is_down() {
    invariant (is_reached or gets_to(supper, size)) == gets_to(old supper, size)
    invariant every it: Supper {
      (found.has(it) or can_let_go(supper, size, it))
        == (old found.has(it) or can_let_go(old supper, size, it))
    }

    if supper.froth() == size {
      add_new(edit found, released(copy supper))
      is_reached = true
    }

    supper.tick()
  }

  is_reached
}

// Each supper that one of these can become during a chase's pause.
fn after_pause(suppers: [Supper], longest_pause: Size) -> List<Supper> {
  claim every supper in suppers {
    every pause in 0..=longest_pause { result.has(after_ticks(supper, pause)) }
  }

  var found = List<Supper>()
  for supper in suppers { found.append(each_tick(copy supper, longest_pause)) }

  found
}

fn each_tick(take supper: Supper, last: Size) -> List<Supper> {
  claim every pause in 0..=last { result.has(after_ticks(old supper, pause)) }

  var found = List<Supper>()
  for ticks in 0..=last {
    invariant supper == after_ticks(old supper, ticks)

    found.push(copy supper)
    supper.tick()
  }

  found
}

// Most timings come to the same thing, which then needs following only once.
fn add_new(edit found: List<Supper>, supper: Supper) {
  if not found.has(supper) { found.push(supper) }
}
