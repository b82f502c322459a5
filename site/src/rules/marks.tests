import ./guests
import ./night { GuestNumber, Night }
import ./playing { is_won_by_recipe, let_settle, pass }
import ./recipe
import ./weekdays { Day }

type Lateness = Int where 0 <= it <= 9
type ChasePause = Int where 0 <= it <= 30

// How a player times a pour, in ticks. They press after `rest`, or after `pause` if it's a chaser,
// and let go `late` into the size's time.
data Habit { rest: u8, pause: ChasePause, late: Lateness }

// This player never looks at the stairs or the recipe, and presses without waiting for a mark. If
// the size isn't asked for by the time that it's ready, they call the hold off and try again.
fn obey_marks(night: Night, habits: [Habit]) -> Supper {
  var supper = Supper(night)
  while marks(supper).keys().min() is some(size) {
    habit = habits[supper.stairway.pours.size % habits.size]
    is_chasing = marks(supper).get(size) == :chaser
    pass(edit supper, if is_chasing { Int(habit.pause) } else { Int(habit.rest) + 1 })
    if not supper.can_press() { break }
    supper.press()
    pass(edit supper, (size - 1) * 10 + habit.late)
    if marks(supper).get(size) is some(:next | :leader | :chaser) { supper.release() }
    supper.simmer_down()
  }

  let_settle(edit supper)
  supper
}

test "a player who goes by the marks alone earns three stars, at any pace" (
  day: Day,
  guest: GuestNumber,
  habits: [Habit; 9],
) {
  night = each(day.night(), guests.night_for(guest))
  supper = obey_marks(night, habits)
  expect is_won_by_recipe(supper) and not recipe.has_step_too_soon(supper)
}
