// Looks ahead by playing a copy of the supper, so that a forecast follows the game's own rules.
import ./moves { after_waiting, called_off, settled, ticked, wait_out }
import ./stairway { Place, Rest, Stairway, is_fed, keeps_the_past, resting_at }
import ./supper { Stars, Supper }
import ./surge { ladlefuls_in }
import ./tower { Landing }

// Where everything comes to rest if the player lets go of the lid now, and pours nothing more.
pub fn outcome(supper: Supper) -> Stairway {
  claim terminates
  claim never panics

  var future = copy supper
  future.release()
  settled(future.stairway)
}

// Where each ladleful that's now froth or on the stairs would end up, in that outcome.
pub fn still_to_land(supper: Supper) -> List<Place> {
  claim terminates
  claim never panics
  claim result.size == supper.froth() + ladlefuls_in(supper.stairway.surges)

  outcome(supper).rests[supper.stairway.rests.size..].map(rest => rest.place)
}

// What a supper earns if the player leaves it now. A hold is called off, and the rest plays out.
pub fn stars_on_leaving(supper: Supper) -> Stars {
  claim terminates
  claim never panics
  claim result == after_waiting(called_off(supper)).stars()

  // Leaving never costs a pour, or takes one back.
  claim if result >= 2 {
    (result == 3) == (supper.stairway.pours.size <= supper.night().par)
  }

  var future = called_off(supper)
  wait_out(edit future)
  future.stars()
}

// Leaving earns the same during a hold as without it, the same a tick later as now, and in the end
// just the supper's own stars. So it never earns more or fewer than waiting would.
pub proof fn leaving_is_like_waiting(supper: Supper) {
  claim stars_on_leaving(supper) == stars_on_leaving(called_off(supper))
  claim if not supper.lid.is_down() { stars_on_leaving(supper) == stars_on_leaving(ticked(supper)) }
  claim if not supper.is_stirring() { stars_on_leaving(supper) == supper.stars() }
}

pub type Outlook = more_to_pour | enough_on_its_way | too_little_left

// Whether the bowls will be filled by the soup that's already poured, or can be by pouring more.
pub fn outlook(supper: Supper) -> Outlook {
  claim terminates
  claim never panics

  claim (result == :enough_on_its_way) == is_fed(settled(supper.stairway))

  // A player who can still pour is never told to give up while there's any way to fill every bowl.
  claim if result == :too_little_left { supper.pot == 0 or is_short(supper) }
  claim if result == :more_to_pour { supper.pot > 0 and not is_short(supper) }

  if settled(supper.stairway).is_everyone_fed() { return :enough_on_its_way }
  if supper.pot == 0 { return :too_little_left }

  // Another pour could sweep up what's on the stairs, so none of that is wasted until it lands.
  in_play = supper.night().pot - supper.stairway.rests.size
  wanted = Landing.all.sum(it => supper.still_wants(it))
  if wanted > in_play { :too_little_left } else { :more_to_pour }
}

// Whether the bowls want more than all the soup that's still in the pot or on the stairs.
spec fn is_short(supper: Supper) -> Bool {
  supper.pot + ladlefuls_in(supper.stairway.surges) + in_bowls(supper.stairway.rests)
    < Landing.all.sum(it => supper.stairway.night.appetite(it))
}

spec fn in_bowls(rests: [Rest]) -> Int { Landing.all.sum(it => resting_at(:bowl(it), rests)) }

// Then no way of playing on can fill them. `later` can be any supper that this one leads to.
pub proof fn shortage_is_final(now: Supper, later: Supper) {
  require is_short(now) and keeps_the_past(now.stairway, later.stairway)
  claim not is_fed(later.stairway)

  since = later.stairway.rests[now.stairway.rests.size..]
  prove later.stairway.rests == now.stairway.rests + since
  prove in_bowls(later.stairway.rests) == in_bowls(now.stairway.rests) + in_bowls(since)
  bowls_hold_no_more_than_landed(since)
  prove since.size <= now.pot + ladlefuls_in(now.stairway.surges)
  prove in_bowls(later.stairway.rests) < Landing.all.sum(it => later.stairway.night.appetite(it))
}

proof fn bowls_hold_no_more_than_landed(rests: [Rest]) {
  claim in_bowls(rests) <= rests.size

  if not rests.is_empty() { bowls_hold_no_more_than_landed(rests[..rests.size - 1]) }
}

// What a pour of one size would do. `places` says where each of its ladlefuls would end up. It can
// also wet the library with other soup, by sweeping that up or by filling a bowl ahead of it.
pub type Prospect {
  pub readonly size: Size,
  pub readonly places: List<Place>,
  pub readonly wets_library: Bool,
}
  // A column of the gauge that has a dot for the library is never shown as safe.
  claim @wets_library or every place in @places { place is not :library(_) }

// A prospect for each size that's still to be had in this hold. If the lid isn't being held,
// they're for a hold that starts once the stairs are clear.
pub fn prospects(supper: Supper) -> List<Prospect> {
  claim terminates
  claim never panics

  var future = copy supper, found = List<Prospect>()
  if not future.lid.is_down() {
    wait_out(edit future)
    future.press()
  }

  pour = future.stairway.pours.size
  wet_anyway = settled(future.stairway).in_library()
  while future.lid.is_down() {
    decreases future.stir_left()

    size = future.froth()
    outcomes = hold_through(edit future, size)
    found.push(Prospect {
      size,
      places: outcomes[outcomes.size / 2].places_of(pour),
      wets_library: outcomes.any(it => {
        it.in_library() > wet_anyway or it.places_of(pour).any(place => place is :library(_))
      }),
    })
  }

  found
}

// Holds on until the froth is no longer this size, and returns what letting go would have done.
// With soup on the stairs, one tick can decide who overtakes whom, so every tick is tried.
fn hold_through(edit supper: Supper, size: Size) -> List<Stairway> {
  proved require supper.lid.is_down() and supper.froth() == size
  claim supper.stir_left() < old supper.stir_left() and not result.is_empty()

  var outcomes = List<Stairway>(), is_decided = false
  while supper.froth() == size {
    invariant if outcomes.is_empty() {
      not is_decided and supper == old supper
    } else {
      supper.stir_left() < old supper.stir_left()
    }

    decreases supper.stir_left()

    if not is_decided { outcomes.push(outcome(supper)) }
    is_decided = supper.stairway.is_still()
    supper.tick()
  }

  outcomes
}
