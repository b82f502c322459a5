// Helpers for the tests that play a supper.
import ./night { Night }
import ./supper { Supper }
import ./weekdays { Day }

pub const monday = Day.monday.night()
pub const tuesday = Day.tuesday.night()
pub const wednesday = Day.wednesday.night()
pub const thursday = Day.thursday.night()
pub const friday = Day.friday.night()
pub const saturday = Day.saturday.night()
pub const sunday = Day.sunday.night()
pub const week = Day.all.map(day => day.night())

pub fn pass(edit supper: Supper, ticks: Int) {
  for _ in 0..ticks { supper.tick() }
}

// Holds the lid until it's halfway through the time that gives this many ladlefuls.
pub fn hold_for(edit supper: Supper, ladlefuls: Size) {
  supper.press()
  pass(edit supper, ladlefuls * 10 - 5)
}

// Holds the lid until it blows off, and waits for it to fall back.
pub fn blow_off(edit supper: Supper) {
  supper.press()
  while supper.lid != :resting { supper.tick() }
}

pub fn let_settle(edit supper: Supper) {
  while not supper.stairway.is_still() { supper.tick() }
}

// Plays each group of pours with 0.4 seconds between them, and lets the stairs clear after it.
pub fn played(night: Night, groups: [List<Size>]) -> Supper {
  var supper = Supper(night)
  play(edit supper, groups)
  supper
}

pub fn play(edit supper: Supper, groups: [List<Size>]) {
  for group in groups {
    for ladlefuls in group {
      hold_for(edit supper, ladlefuls)
      supper.release()
      pass(edit supper, 20)
    }

    let_settle(edit supper)
  }
}
