// Helpers for the tests that play a supper.
import ./night { Night }
import ./recipe
import ./supper { Supper }
import ./weekdays { Day }

pub const monday = Day.monday.night()
pub const tuesday = Day.tuesday.night()
pub const wednesday = Day.wednesday.night()
pub const thursday = Day.thursday.night()
pub const friday = Day.friday.night()
pub const saturday = Day.saturday.night()
pub const sunday = Day.sunday.night()
pub const week = Day.all.map(day => day.night())

pub fn pass(edit supper: Supper, ticks: Int) {
  for _ in 0..ticks { supper.tick() }
}

// Holds the lid until it's halfway through the time that gives this many ladlefuls.
pub fn hold_for(edit supper: Supper, ladlefuls: Size) {
  supper.press()
  pass(edit supper, ladlefuls * 10 - 5)
}

// Holds the lid until it blows off, and waits for it to fall back.
pub fn blow_off(edit supper: Supper) {
  supper.press()
  while supper.lid != :resting { supper.tick() }
}

pub fn let_settle(edit supper: Supper) {
  while not supper.stairway.is_still() { supper.tick() }
}

// Plays each group of pours with 0.4 seconds between them, and lets the stairs clear after it.
pub fn played(night: Night, groups: [List<Size>]) -> Supper {
  var supper = Supper(night)
  play(edit supper, groups)
  supper
}

pub fn play(edit supper: Supper, groups: [List<Size>]) {
  for group in groups {
    for ladlefuls in group {
      hold_for(edit supper, ladlefuls)
      supper.release()
      pass(edit supper, 20)
    }

    let_settle(edit supper)
  }
}

pub type PourSize = Int where 1 <= it <= 10

// Each pour is followed by a pause of so many ticks.
pub fn after_pours(night: Night, pours: [(PourSize, u8)]) -> Supper {
  var supper = Supper(night)
  for (size, pause) in pours {
    hold_for(edit supper, size)
    supper.release()
    pass(edit supper, pause)
  }

  supper
}

// How a player times a step. Each size is let go `late` ticks into its time, but the lid's largest
// is let go `late_at_limit` ticks into its own, which is longer. `pause` comes before a chaser.
pub data Timing { late: Int, late_at_limit: Int, pause: Int }

// Follows the night's recipe as a player would, taking the timings in turn for its steps.
pub fn followed(night: Night, timings: [Timing]) -> Supper {
  var supper = Supper(night)
  for at, step in night.recipe {
    timing = timings[at % timings.size]
    for size in step.sizes() {
      late = if size == night.lid_limit { timing.late_at_limit } else { timing.late }
      supper.press()
      pass(edit supper, (size - 1) * 10 + late)
      supper.release()
      pass(edit supper, timing.pause)
    }

    let_settle(edit supper)
  }

  supper
}

// Whether the supper has ended with three stars, after just the recipe's pours.
pub fn is_won_by_recipe(supper: Supper) -> Bool {
  supper.is_over()
    and supper.stars() == 3
    and supper.stairway.pours == recipe.sizes_in(supper.night().recipe)
}
