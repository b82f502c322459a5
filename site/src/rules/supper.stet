// One night's game: the pot, its lid, and the stairs below.
import ./clearing { way_left }
import ./lid { Lid, blows_off, keeps_warning }
import ./night { Night }
import ./stairway { Stairway, is_fed, keeps_the_past, on_rafters, resting_at }
import ./surge { ladlefuls_in }
import ./tower { Landing }
import ./ways

// Froth counts as part of the `pot` until it leaves. `pours_on_busy_stairs` has the number of each
// pour that was let go with soup still on the stairs, as a chaser is meant to be.
pub type Supper {
  pub readonly pot: Size,
  pub readonly lid: Lid,
  pub readonly stairway: Stairway,
  pub readonly pours_on_busy_stairs: List<Int> = [],
}
  // Every ladleful that the night began with is in the pot, on the stairs or at rest.
  claim @pot + ladlefuls_in(@stairway.surges) + @stairway.rests.size == @stairway.night.pot
  // The lid is only ever down while there's soup to pour and someone who wants it.
  claim if @lid.is_down() { @pot > 0 and not is_fed(@stairway) }
  claim @lid.is_on_time(@stairway.night.lid_limit)
  claim every method { keeps_the_past(old @stairway, @stairway) }
  claim every pour in @pours_on_busy_stairs { 0 <= pour < @stairway.pours.size }
  claim every method except [release] { @pours_on_busy_stairs == old @pours_on_busy_stairs }
  // Only the passing of time can rattle the lid, take it off or put soup on the rafters.
  claim every method except [tick] { @lid == old @lid or @lid is :resting | :held(0) }
  claim every method except [tick] {
    on_rafters(@stairway.rests) == on_rafters(old @stairway.rests)
  }

pub fn Supper.new(night: Night) -> Supper {
  claim result.lid == :resting and result.pot == night.pot

  Supper { pot: night.pot, lid: :resting, stairway: Stairway(night) }
}

pub fn Supper.night(self) -> read Night { @stairway.night }

pub fn Supper.froth(self) -> Size {
  // No pour is empty, or more than the lid or the pot holds.
  claim if @lid.is_down() {
    1 <= result <= min(@stairway.night.lid_limit, @pot)
  } else {
    result == 0
  }

  min(@lid.froth(@night().lid_limit), @pot)
}

pub fn Supper.served(self, landing: Landing) -> Size { @stairway.amount_at(:bowl(landing)) }

pub fn Supper.still_wants(self, landing: Landing) -> Size {
  claim resting_at(:bowl(landing), @stairway.rests) + result == @stairway.night.appetite(landing)

  @night().appetite(landing) - @served(landing)
}

pub fn Supper.is_everyone_fed(self) -> Bool { @stairway.is_everyone_fed() }

pub fn Supper.is_library_dry(self) -> Bool { @stairway.in_library() == 0 }

pub fn Supper.can_press(self) -> Bool { @lid == :resting and @pot > 0 and not @is_everyone_fed() }

// Whether anything will change as time passes.
pub fn Supper.is_stirring(self) -> Bool { @lid != :resting or not @stairway.is_still() }

pub fn Supper.is_over(self) -> Bool {
  claim result
    == (@lid == :resting and @stairway.surges.is_empty() and (@pot == 0 or is_fed(@stairway)))

  not @is_stirring() and not @can_press()
}

// No more ticks than this can pass before nothing's stirring.
pub spec fn Supper.stir_left(self) -> Int {
  claim result >= 0

  @lid.ticks_left(@stairway.night.lid_limit) + way_left(@stairway.surges)
}

pub fn Supper.press(edit self) {
  claim never panics
  spec is_wanted = old @lid == :resting and old @pot > 0 and not is_fed(old @stairway)
  claim @lid == (if is_wanted { :held(0) } else { old @lid })
  claim @pot == old @pot and identical(@stairway, old @stairway)

  if @can_press() { @lid = :held(0) }
}

// Lets go of the lid, which sends all the froth down the stairs.
pub fn Supper.release(edit self) {
  claim never panics
  claim if old @lid.is_down() {
    @lid == :resting and @stairway.pours == old @stairway.pours + [old @froth()]
  } else {
    identical(self, old self)
  }

  claim @stairway.rests == old @stairway.rests
  claim if old @lid.is_down() {
    @stairway.surges
      == old @stairway.surges + [surge.poured(old @stairway.pours.size, old @froth())]
  }

  claim if old @lid.is_down() and not old @stairway.surges.is_empty() {
    @pours_on_busy_stairs == old @pours_on_busy_stairs + [old @stairway.pours.size]
  } else {
    @pours_on_busy_stairs == old @pours_on_busy_stairs
  }

  if not @lid.is_down() { return }
  froth = @froth()
  if not @stairway.is_still() { @pours_on_busy_stairs.push(@stairway.pours.size) }
  @stairway.pour(froth)
  @pot -= froth
  @lid = :resting
}

// Ends a hold without pouring anything. The froth sinks back into the pot.
pub fn Supper.simmer_down(edit self) {
  claim never panics
  claim @lid == (if old @lid.is_down() { :resting } else { old @lid })
  claim @pot == old @pot and identical(@stairway, old @stairway)

  // The page doesn't look for a result to save after this.
  claim @is_over() == old @is_over()

  if @lid.is_down() { @lid = :resting }
}

pub fn Supper.tick(edit self) {
  claim never panics
  claim keeps_warning(old @lid, @lid)

  // The lid goes its own way, unless the last bowl fills while it's down.
  claim if old @lid.is_down() and is_fed(@stairway) {
    @lid == :resting
  } else {
    @lid == (old @lid).next(@stairway.night.lid_limit)
  }

  // The froth that the player sees and pours never shrinks during a hold, and skips no size.
  claim if @lid.is_down() { 0 <= @froth() - old @froth() <= 1 }

  claim if old @is_stirring() { @stir_left() < old @stir_left() } else { self == old self }

  // Waiting costs no soup and no pour, except in the tick when the lid comes off. Then it costs the
  // froth, and that counts as a pour.
  claim if blows_off(old @lid, @lid) {
    @pot == old @pot - old @froth() and @stairway.pours == old @stairway.pours + [old @froth()]
  } else {
    @pot == old @pot and @stairway.pours == old @stairway.pours
  }

  // The stairs run just as they would with no lid, which is how the forecast runs them.
  spec ran = surge.run(old @stairway.surges)
  spec landed = ways.rests_after(ran, old @stairway.night, old @stairway.rests)
  claim @stairway.surges == ways.surges_after(ran, @stairway.night, old @stairway.rests)
  claim @stairway.rests.size >= landed.size and @stairway.rests[..landed.size] == landed

  // That froth is all the soup that ever reaches the rafters.
  claim on_rafters(@stairway.rests)
    == on_rafters(old @stairway.rests) + (if blows_off(old @lid, @lid) { old @froth() } else { 0 })

  @stairway.tick()
  next = @lid.next(@stairway.night.lid_limit)
  if @lid.is_down() and @stairway.is_everyone_fed() {
    // Nobody wants this froth now, and the player shouldn't be made to pour it.
    @lid = :resting
  } else if @lid.is_down() and next is :off(_) {
    froth = @froth()
    @stairway.spatter_rafters(froth)
    @pot -= froth
    @lid = next
  } else {
    @lid = next
  }
}

pub type Stars = Int where 0 <= it <= 3

// There's a star for filling every bowl, a second if the library is dry too, and a third if that
// took no more pours than par.
pub fn Supper.stars(self) -> Stars {
  spec is_dry = every rest in @stairway.rests { rest.place is not :library(_) }
  spec is_within_par = @stairway.pours.size <= @stairway.night.par
  claim (result >= 1) == is_fed(@stairway)
  claim (result >= 2) == (is_fed(@stairway) and is_dry)
  claim (result == 3) == (is_fed(@stairway) and is_dry and is_within_par)

  if not @is_everyone_fed() { return 0 }
  if not @is_library_dry() { return 1 }
  if @stairway.pours.size > @night().par { 2 } else { 3 }
}
