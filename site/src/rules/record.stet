// The player's best result on each night.
import json { Json }
import ./night { Night }
import ./supper { Stars }

// The keys are the nights' names.
pub type Record { best: Map<Text, Stars> = Map() }
pub Record is Json

pub fn Record.new() -> Record { Record {} }

pub fn Record.stars(self, night: Night) -> Stars { @best.get(night.name) else 0 }

pub fn Record.note(edit self, night: Night, stars: Stars) {
  claim @stars(night) == max(old @stars(night), stars)

  // No other night gains or loses a star by it.
  claim every other: Night { other == night or @stars(other) == old @stars(other) }

  if stars > @stars(night) { @best[night.name] = stars }
}

// The first night that hasn't yet had every bowl filled and the library dry. If there's none, it's
// the first that has a star still to earn.
pub fn Record.night_to_play(self) -> Night {
  Night.all.first_where(night => @stars(night) < 2)
    else Night.all.first_where(night => @stars(night) < 3)
    else Night.monday
}
