// What sets one night's supper apart from another's. The rules hold whatever these numbers are.
import ./fork { Shape }
import ./guests
import ./recipe { Step }
import ./tower { Fork, Landing }
import ./weekdays { Day }

pub type LidLimit = Int where 10 <= it <= 16

pub const last_guest = 999

pub type GuestNumber = Int where 1 <= it <= last_guest

pub type NightId = weekday(Day) | guest(GuestNumber)

pub fn NightId.night(self) -> Night {
  claim result.id == self

  match self {
    :weekday(day) => day.night()
    :guest(number) => guests.night_for(number)
  }
}

// `pot` is how many ladlefuls the cauldron starts with, and `lid_limit` is the most that the lid
// can hold down at once. A supper that takes no more than `par` pours earns a star. The last two
// fields have an item for each landing.
pub data Night {
  id: NightId,
  pot: Size,
  lid_limit: LidLimit,
  par: Size,
  recipe: List<Step>,
  appetites: [Size; 9] = [0; 9],
  altered_shapes: [Shape?; 9] = [none; 9],
}

// A lodger who wants nothing sleeps through supper.
pub fn Night.appetite(self, landing: Landing) -> Size { @appetites[Int(landing)] }

pub fn Night.shape(self, landing: Landing, fork: Fork) -> Shape {
  @altered_shapes[Int(landing)] else fork.usual_shape
}
