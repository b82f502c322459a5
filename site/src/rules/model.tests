// A slow, plain supper, to compare the real one with. It has a queue for each staircase, a single
// clock for the lid, and follows each ladleful by itself. It shares only the tables of sizes and
// shapes with the game, and mustn't call any of its rules.
import random
import ./guests
import ./leaving
import ./night { GuestNumber, Night }
import ./outlook { outlook_for }
import ./playing { week }
import ./stairway { Place }
import ./supper { Supper }
import ./tower { Landing, fork_at }
import ./weekdays { Day }

// `trail` has each staircase that the ladleful has been on.
data Ladleful { pour: Int, trail: List<Landing> = [] }
data Wave { soup: List<Ladleful>, speed: Int, distance: Int = 0 }
data Landed { pour: Int, place: Place, trail: List<Landing> }

// `held` is how many ticks the lid has been down, and `flight` is how many it will still be off.
// `on_busy_stairs` has the pours that were let go before the stairs had cleared.
data Model {
  night: Night,
  pot: Int,
  held: Int? = none,
  flight: Int = 0,
  pours: Int = 0,
  on_busy_stairs: List<Int> = [],
  stairs: List<List<Wave>> = List.filled(9, List<Wave>()),
  landed: List<Landed> = [],
}

fn steady_speed(depth: Int, staircase: Landing) -> Int {
  260 + 6 * min(depth, 20).pow(2) + staircase.slope
}

fn Model.room(self, landing: Landing) -> Int {
  @night.appetite(landing) - @landed.count(it => it.place == :bowl(landing))
}

fn Model.is_fed(self) -> Bool { Landing.all.all(it => @room(it) == 0) }

fn Model.froth(self) -> Int {
  ticks = @held else return 0
  min(1 + ticks / 10, min(@night.lid_limit, @pot))
}

fn Model.press(edit self) {
  if @held is none and @flight == 0 and @pot > 0 and not @is_fed() { @held = 0 }
}

fn Model.release(edit self) {
  if @held is none { return }
  if @stairs.any(waves => not waves.is_empty()) { @on_busy_stairs.push(@pours) }
  soup = @lift_froth()
  @send(soup, :cat, steady_speed(soup.size, :cat))
}

fn Model.lift_froth(edit self) -> List<Ladleful> {
  soup = List.filled(@froth(), Ladleful { pour: @pours })
  @pot -= soup.size
  @pours += 1
  @held = none
  soup
}

fn Model.tick(edit self) {
  // Going from the bottom up, soup that moves to a lower staircase doesn't run twice in one tick.
  for landing in Landing.all.reversed() {
    for wave in @run_down(landing) { @share_out(wave, landing) }
  }

  @flight = max(@flight - 1, 0)
  ticks = @held else return
  @held = if @is_fed() { none } else { some(ticks + 1) }
  if @held == (@night.lid_limit + 3) * 10 {
    soup = @lift_froth()
    @land(soup, :rafters)
    @flight = 70
  }
}

// Moves the waves on one staircase, and takes off those that reach its foot.
fn Model.run_down(edit self, staircase: Landing) -> List<Wave> {
  var waves = copy @stairs[Int(staircase)]
  for edit wave in waves {
    wave.speed += (steady_speed(wave.soup.size, staircase) - wave.speed) / 32
    wave.distance += wave.speed
  }

  while first_meeting(waves) is some(at) {
    chaser = waves.remove(at + 1)
    waves[at].soup.extend(chaser.soup)
    waves[at].speed = max(waves[at].speed, chaser.speed)
  }

  @stairs[Int(staircase)] = waves.filter(it => it.distance < staircase.length)
  waves.filter(it => it.distance >= staircase.length)
}

fn first_meeting(waves: [Wave]) -> Int? {
  for at in 1..waves.size {
    if waves[at].distance >= waves[at - 1].distance { return at - 1 }
  }

  none
}

fn Model.share_out(edit self, wave: Wave, landing: Landing) {
  (gap, lip) = if fork_at(landing) is some(fork) {
    shape = @night.shape(landing, fork)
    (Int(shape.gap), Int(shape.lip))
  } else {
    (0, wave.soup.size)
  }

  var leaping = List<Ladleful>(), turning = List<Ladleful>(), served = 0
  for ladleful in wave.soup {
    earned = (wave.soup.size - lip) * min(wave.speed - gap, 200)
    if wave.speed > gap and (leaping.size + 1) * 200 <= earned {
      leaping.push(ladleful)
    } else if served < lip and @room(landing) > 0 {
      @land([ladleful], :bowl(landing))
      served += 1
    } else {
      turning.push(ladleful)
    }
  }

  match landing {
    :cat => @send(leaping, :ghost, wave.speed)
    :owl => @send(leaping, :bat, wave.speed)
    :ghost => @send(leaping, :dragon, wave.speed)
    else => @land(leaping, :library(landing))
  }

  match landing {
    :cat => @send(turning, :owl, wave.speed / 2)
    :owl => @send(turning, :mouse, wave.speed / 2)
    :mouse => @send(turning, :toad, wave.speed / 2)
    :ghost => @send(turning, :hedgehog, wave.speed / 2)
    :hedgehog => @send(turning, :skeleton, wave.speed / 2)
    else => @land(turning, :moat(landing))
  }
}

fn Model.send(edit self, soup: [Ladleful], staircase: Landing, speed: Int) {
  if soup.is_empty() { return }
  marked = soup.map(it => Ladleful { ..it, trail: it.trail + [staircase] })
  @stairs[Int(staircase)].push(Wave { soup: marked, speed })
}

fn Model.land(edit self, soup: [Ladleful], place: Place) {
  for it in soup {
    @landed.push(Landed { pour: it.pour, place, trail: it.trail })
  }
}

fn Model.stars(self) -> Int {
  if not @is_fed() { return 0 }
  if @landed.any(it => it.place is :library(_)) { return 1 }
  if @pours <= @night.par { 3 } else { 2 }
}

// A hold is called off, and the soup that's on the stairs counts where it lands.
fn Model.stars_on_leaving(self) -> Int {
  var left = Model { ..self, held: none }
  while left.stairs.any(waves => not waves.is_empty()) { left.tick() }
  left.stars()
}

// One hold of the lid, and the pause after it. The longest holds blow the lid off.
type Hold = Int where 0 <= it <= 200
data Turn { hold: Hold, is_interrupted: Bool, pause: u8 }

fn pass_in_step(edit supper: Supper, edit model: Model, ticks: Int) {
  for _ in 0..ticks {
    supper.tick()
    model.tick()
    expect (supper.pot, supper.froth(), supper.stairway.rests.size)
      == (model.pot, model.froth(), model.landed.size)
  }
}

// Returns the supper as it ends, for a test to see what it got to.
fn expect_agreement(night: Night, turns: [Turn]) -> Supper {
  var supper = Supper(night), model = Model { night, pot: night.pot }
  for turn in turns {
    supper.press()
    model.press()
    pass_in_step(edit supper, edit model, turn.hold)
    expect_same_on_leaving(supper, model)
    if turn.is_interrupted {
      supper.simmer_down()
      model.held = none
    }

    supper.release()
    model.release()
    pass_in_step(edit supper, edit model, turn.pause)
    expect_same_on_leaving(supper, model)
  }

  pass_in_step(edit supper, edit model, 750)
  expect_same_ending(supper, model)
  supper
}

fn expect_same_on_leaving(supper: Supper, model: Model) {
  stars = leaving.stars_on_leaving(supper)
  expect stars == model.stars_on_leaving()

  // A player who's told that there's enough for everyone can always leave with a star.
  expect (stars > 0) == (outlook_for(supper) == :enough_on_its_way)
}

fn expect_same_ending(supper: Supper, model: Model) {
  expect supper.is_over() == (model.pot == 0 or model.is_fed())
  expect (Int(supper.stars()), supper.stairway.pours.size) == (model.stars(), model.pours)
  expect supper.pours_on_busy_stairs == model.on_busy_stairs
  for landing in Landing.all { expect supper.still_wants(landing) == model.room(landing) }
  for it in model.landed {
    alike = model.landed.count(other => other == it)
    expect supper.stairway.places_of(it.pour).count(place => place == it.place) == alike

    // The way that's drawn for a ladleful is the way that it came.
    expect it.place.route() == it.trail
  }
}

test "the supper agrees with a plain model, however it's played" (
  day: Day,
  guest: GuestNumber,
  turns: [Turn; 8],
) {
  night = each(day.night(), guests.night_for(guest))
  _ = expect_agreement(night, turns)
}

test "the model wins by a guest night's recipe too" (guest: GuestNumber) {
  night = guests.night_for(guest)
  var model = Model { night, pot: night.pot }
  for step in night.recipe {
    for size in step.sizes() {
      model.press()
      while model.froth() < size { model.tick() }
      model.release()
    }

    for _ in 0..750 { model.tick() }
  }

  expect (model.stars(), model.pours) == (3, night.par - 1)
}

// Generated turns are mostly short, so these spread evenly over the sizes, and keep the stairs
// busy.
test "busy suppers agree with the model too, and between them reach every place" {
  set_time_limit(2m)
  var rng = random.new(1), places = Set<Place>()
  for night in week + [1, 10, 42, 995, 999].map(it => guests.night_for(it)) {
    for _ in 0..12 {
      turns = List.filled_by(14, _ => Turn {
        hold: rng.below(night.lid_limit * 10 + 35),
        is_interrupted: false,
        pause: u8(rng.below(40)),
      })

      supper = expect_agreement(night, turns)
      for rest in supper.stairway.rests { places.add(rest.place) }
    }
  }

  // There are nine bowls, four drains, two falls to the library, and the rafters.
  expect places.size == 16
}
