// The gauge's columns: what a pour of each size would do.
import ./forecast { outcome }
import ./moves { settled, wait_out }
import ./stairway { Place, Stairway }
import ./supper { Supper }

// What a pour of one size would do. `places` says where each of its ladlefuls would end up. It can
// also wet the library with other soup, by sweeping that up or by filling a bowl ahead of it.
pub type Prospect {
  pub readonly size: Size,
  pub readonly places: List<Place>,
  pub readonly wets_library: Bool,
}
  // A column of the gauge that has a dot for the library is never shown as safe.
  claim @wets_library or every place in @places { place is not :library(_) }

// A prospect for each size that's still to be had in this hold. If the lid isn't being held,
// they're for a hold that starts once the stairs are clear.
pub fn prospects_for(supper: Supper) -> List<Prospect> {
  claim terminates
  claim never panics

  var future = copy supper, found = List<Prospect>()
  if not future.lid.is_down() {
    wait_out(edit future)
    future.press()
  }

  pour = future.stairway.pours.size
  wet_anyway = settled(future.stairway).in_library()
  while future.lid.is_down() {
    decreases future.stir_left()

    size = future.froth()
    outcomes = hold_through(edit future, size)
    found.push(Prospect {
      size,
      places: outcomes[outcomes.size / 2].places_of(pour),
      wets_library: outcomes.any(it => {
        it.in_library() > wet_anyway or it.places_of(pour).any(place => place is :library(_))
      }),
    })
  }

  found
}

// Holds on until the froth is no longer this size, and returns what letting go would have done.
// With soup on the stairs, one tick can decide who overtakes whom, so every tick is tried.
fn hold_through(edit supper: Supper, size: Size) -> List<Stairway> {
  proved require supper.lid.is_down() and supper.froth() == size
  claim supper.stir_left() < old supper.stir_left() and not result.is_empty()

  var outcomes = List<Stairway>(), is_decided = false
  while supper.froth() == size {
    invariant if outcomes.is_empty() {
      not is_decided and supper == old supper
    } else {
      supper.stir_left() < old supper.stir_left()
    }

    decreases supper.stir_left()

    if not is_decided { outcomes.push(outcome(supper)) }
    is_decided = supper.stairway.is_still()
    supper.tick()
  }

  outcomes
}
