// The forecast that's drawn on the tower: where the soup would land if the player let go now. It
// plays a copy of the supper, so that it follows the game's own rules.
import ./moves { settled }
import ./stairway { Place, Stairway }
import ./supper { Supper }
import ./surge { ladlefuls_in }

// Where everything comes to rest if the player lets go of the lid now, and pours nothing more.
pub fn outcome(supper: Supper) -> Stairway {
  claim terminates
  claim never panics

  var future = copy supper
  future.release()
  settled(future.stairway)
}

// Where each ladleful that's now froth or on the stairs would end up, in that outcome.
pub fn still_to_land(supper: Supper) -> List<Place> {
  claim terminates
  claim never panics
  claim result.size == supper.froth() + ladlefuls_in(supper.stairway.surges)

  outcome(supper).rests[supper.stairway.rests.size..].map(rest => rest.place)
}
