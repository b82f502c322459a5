// The player's best result on each night.
import json { Json }
import ./night { GuestNumber, NightId, last_guest }
import ./supper { Stars }
import ./weekdays { Day }

// Guests share the week's map, so a tab that still has the older game open keeps their stars.
pub type Record { best: Map<Text, Stars> = Map() }
pub Record is Json

fn key_for(night: NightId) -> Text {
  match night {
    :weekday(day) => day.name
    :guest(number) => "guest {number}"
  }
}

pub fn Record.new() -> Record { Record {} }

pub fn Record.stars(self, night: NightId) -> Stars { @best.get(key_for(night)) else 0 }

pub fn Record.note(edit self, night: NightId, stars: Stars) {
  claim @stars(night) == max(old @stars(night), stars)

  // No other night gains or loses a star by it.
  claim every other: NightId { other == night or @stars(other) == old @stars(other) }

  if stars > @stars(night) { @best[key_for(night)] = stars }
}

// The first night that hasn't yet had every bowl filled and the library dry. If there's none, it's
// the first that has a star still to earn.
pub fn Record.day_to_play(self) -> Day {
  Day.all.first_where(day => @stars(:weekday(day)) < 2)
    else Day.all.first_where(day => @stars(:weekday(day)) < 3)
    else Day.monday
}

pub fn Record.guest_to_play(self) -> GuestNumber {
  // It's the lowest number that has fewer than two stars, or else 1.
  claim every lower: GuestNumber { lower >= result or @stars(:guest(lower)) >= 2 }
  claim @stars(:guest(result)) < 2
    or (result == 1 and every number: GuestNumber { @stars(:guest(number)) >= 2 })

  for number in 1..=last_guest {
    if @stars(:guest(number)) < 2 { return number }
  }

  1
}

pub fn Record.guest_stars(self) -> Int {
  var total = 0
  for number in 1..=last_guest { total += @stars(:guest(number)) }
  total
}

// The night that a verdict offers.
pub fn Record.night_after(self, night: NightId) -> NightId? {
  match night {
    :weekday(day) => if day.next() is some(next) {
      :weekday(next)
    } else {
      :guest(@guest_to_play())
    }
    :guest(number) => :guest(try GuestNumber.of(number + 1))
  }
}
