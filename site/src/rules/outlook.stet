// Whether a supper can still be won. That decides the advice under the big button, and whether the
// last trickles are hurried.
import ./moves { settled }
import ./stairway { Rest, is_fed, keeps_the_past, resting_at }
import ./supper { Supper }
import ./surge { ladlefuls_in }
import ./tower { Landing }

pub type Outlook = more_to_pour | enough_on_its_way | too_little_left

// Whether the bowls will be filled by the soup that's already poured, or can be by pouring more.
pub fn outlook_for(supper: Supper) -> Outlook {
  claim terminates
  claim never panics

  claim (result == :enough_on_its_way) == is_fed(settled(supper.stairway))

  // A player who can still pour is never told to give up while there's any way to fill every bowl.
  claim if result == :too_little_left { supper.pot == 0 or is_short(supper) }
  claim if result == :more_to_pour { supper.pot > 0 and not is_short(supper) }

  if settled(supper.stairway).is_everyone_fed() { return :enough_on_its_way }
  if supper.pot == 0 { return :too_little_left }

  // Another pour could sweep up what's on the stairs, so none of that is wasted until it lands.
  in_play = supper.night().pot - supper.stairway.rests.size
  wanted = Landing.all.sum(it => supper.still_wants(it))
  if wanted > in_play { :too_little_left } else { :more_to_pour }
}

// Whether the bowls want more than all the soup that's still in the pot or on the stairs.
spec fn is_short(supper: Supper) -> Bool {
  supper.pot + ladlefuls_in(supper.stairway.surges) + in_bowls(supper.stairway.rests)
    < Landing.all.sum(it => supper.stairway.night.appetite(it))
}

spec fn in_bowls(rests: [Rest]) -> Int { Landing.all.sum(it => resting_at(:bowl(it), rests)) }

// Then no way of playing on can fill them. `later` can be any supper that this one leads to.
pub proof fn shortage_is_final(now: Supper, later: Supper) {
  require is_short(now) and keeps_the_past(now.stairway, later.stairway)
  claim not is_fed(later.stairway)

  since = later.stairway.rests[now.stairway.rests.size..]
  prove later.stairway.rests == now.stairway.rests + since
  prove in_bowls(later.stairway.rests) == in_bowls(now.stairway.rests) + in_bowls(since)
  bowls_hold_no_more_than_landed(since)
  prove since.size <= now.pot + ladlefuls_in(now.stairway.surges)
  prove in_bowls(later.stairway.rests) < Landing.all.sum(it => later.stairway.night.appetite(it))
}

proof fn bowls_hold_no_more_than_landed(rests: [Rest]) {
  claim in_bowls(rests) <= rests.size

  if not rests.is_empty() { bowls_hold_no_more_than_landed(rests[..rests.size - 1]) }
}
