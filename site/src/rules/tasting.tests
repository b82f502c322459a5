import ./playing { Timing, followed, is_won_by_recipe, monday, sunday, thursday, week }

const briskly = Timing { late: 0, late_at_limit: 0, pause: 0 }

test "the week's recipes win at every timing, apart from Thursday's slowest" {
  for night in week {
    expect (night.id, is_foolproof(night)) == (night.id, night != thursday)
  }

  expect is_foolproof(thursday, longest_pause: 19)
}

test "a plain player wins by them too, at each moment of a size's time and after each pause" {
  set_time_limit(2m)
  for night in week {
    has_chase = night.recipe.any(step => step is :chase(_, _))
    for late in 0..10 {
      for pause in 0..=(if has_chase { 30 } else { 0 }) {
        timing = Timing { late, late_at_limit: late, pause }
        expect (night.id, timing, is_won_by_recipe(followed(night, [timing])))
          == (night.id, timing, true)
      }
    }
  }
}

test "after half a second's pause, Thursday's chases fail only as the lid is about to blow" {
  for late_at_limit in 0..40 {
    timing = Timing { late: 0, late_at_limit, pause: 25 }
    for timings in [
      [timing, timing, timing],
      [timing, briskly, timing],
      [timing, timing, briskly],
    ] {
      is_too_slow = late_at_limit >= 34 and not timings.has(briskly)
      expect (timings, is_won_by_recipe(followed(thursday, timings))) == (timings, not is_too_slow)
    }
  }
}

test "no two chases could feed Thursday's dragon at the slowest timing" {
  slowest = Timing { late: 9, late_at_limit: 39, pause: 25 }
  for first in 1..=10 {
    for second in 1..=10 {
      supper = followed(Night { ..thursday, recipe: [:chase(first, second)] }, [slowest])
      expect 2 * supper.served(:dragon) < thursday.appetite(:dragon)
    }
  }
}

test "a recipe that wins only if it's timed to the tick isn't foolproof" {
  night = Night {
    ..sunday,
    recipe: [:pour(12), :pour(9), :pour(7), :pour(7), :chase(4, 12), :chase(4, 7)],
  }

  expect is_won_by_recipe(followed(night, [Timing { late: 5, late_at_limit: 5, pause: 20 }]))
  expect not is_foolproof(night)
}

test "nor is one that loses if the lid is held to the end of its rattle" {
  night = Night {
    ..sunday,
    recipe: [:pour(3), :pour(8), :pour(9), :pour(9), :pour(10), :pour(8), :chase(4, 12)],
  }

  expect is_won_by_recipe(followed(night, [Timing { late: 9, late_at_limit: 9, pause: 25 }]))
  expect followed(night, [Timing { late: 9, late_at_limit: 39, pause: 25 }]).stars() == 0
  expect not is_foolproof(night)
}

fn is_foolproof_on_monday(steps: List<Step>) -> Bool {
  is_foolproof(Night { ..monday, recipe: steps })
}

// The others leave a bowl short, wet the library, go over par, have a step or a chaser to spare,
// and ask for more than the lid holds.
test is_foolproof_on_monday {
  [:pour(7), :pour(7), :pour(4)]                     => true
  [:pour(7), :pour(7), :pour(3)]                     => false
  [:pour(12), :pour(7), :pour(7), :pour(4)]          => false
  [:pour(1), :pour(1), :pour(7), :pour(7), :pour(4)] => false
  [:pour(7), :pour(7), :pour(4), :pour(1)]           => false
  [:pour(7), :pour(7), :chase(4, 1)]                 => false
  [:pour(15), :pour(7), :pour(7), :pour(4)]          => false
}
