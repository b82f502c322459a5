// The player's best result on each night.
import json { Json }
import ./night { NightId }
import ./supper { Stars }
import ./weekdays { Day }

pub type Record { best: Map<Text, Stars> = Map() }
pub Record is Json

fn key_for(night: NightId) -> Text {
  match night {
    :weekday(day) => day.name
    :guest(number) => "guest {number}"
  }
}

pub fn Record.new() -> Record { Record {} }

pub fn Record.stars(self, night: NightId) -> Stars { @best.get(key_for(night)) else 0 }

pub fn Record.note(edit self, night: NightId, stars: Stars) {
  claim @stars(night) == max(old @stars(night), stars)

  // No other night gains or loses a star by it.
  claim every other: NightId { other == night or @stars(other) == old @stars(other) }

  if stars > @stars(night) { @best[key_for(night)] = stars }
}

// The first night that hasn't yet had every bowl filled and the library dry. If there's none, it's
// the first that has a star still to earn.
pub fn Record.day_to_play(self) -> Day {
  Day.all.first_where(day => @stars(:weekday(day)) < 2)
    else Day.all.first_where(day => @stars(:weekday(day)) < 3)
    else Day.monday
}
