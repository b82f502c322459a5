// All the soup that has left the cauldron, whether it's still on the stairs or has come to rest.
import ./clearing { length_below, way_left }
import ./fork { Split, divide }
import ./night { Night }
import ./overtaking { is_in_file }
import ./surge { Speed, Surge, ladlefuls_from, ladlefuls_in }
import ./tower { Landing, fork_at }
import ./ways { can_be_reached, coming_to_rest, rests_after, running_on, started_by }

// Where a ladleful can end up. `library` and `moat` say which landing it fell from.
pub type Place = bowl(Landing) | library(Landing) | moat(Landing) | rafters

// Lists show the bowls first, and the waste after them.
pub fn Place.rank(self) -> Int {
  match self {
    :bowl(landing) => Int(landing)
    :library(_) => Landing.all.size
    :moat(_) => Landing.all.size + 1
    :rafters => Landing.all.size + 2
  }
}

// The staircases that a ladleful came down to get here.
pub fn Place.route(self) -> List<Landing> {
  match self {
    :bowl(landing) | :library(landing) | :moat(landing) => landing.route()
    :rafters => []
  }
}

// One ladleful that has come to rest, and the number of the pour that it came from.
pub data Rest { pour: Int, place: Place }

// `pours` has the size of each pour so far, and a pour's number is its position there.
pub type Stairway {
  pub readonly night: Night,
  pub readonly pours: List<Size> = [],
  pub readonly surges: List<Surge> = [],
  pub readonly rests: List<Rest> = [],
}
  // No soup appears or vanishes, either from the whole or from any one pour.
  claim ladlefuls_in(@surges) + @rests.size == @pours.sum()
  claim every pour: Int {
    ladlefuls_from(pour, @surges) + resting_from(pour, @rests) == (@pours.get(pour) else 0)
  }
  claim no_bowl_overflows(@night, @rests)
  claim every rest in @rests { can_be_reached(rest.place) }
  // No surge is ever ahead of one that came onto its staircase before it.
  claim is_in_file(@surges, 0)
  // No surge is left waiting at a landing, or runs on past it.
  claim every surge in @surges { surge.distance < surge.staircase.length }
  claim every method { keeps_the_past(old self, self) }

// Soup that's at rest stays where it is, and a pour that's been made is never taken back.
pub spec fn keeps_the_past(before: Stairway, after: Stairway) -> Bool {
  after.night == before.night
    and after.rests.size >= before.rests.size
    and after.rests[..before.rests.size] == before.rests
    and after.pours.size >= before.pours.size
    and after.pours[..before.pours.size] == before.pours
}

spec fn no_bowl_overflows(night: Night, rests: [Rest]) -> Bool {
  every landing: Landing { resting_at(:bowl(landing), rests) <= night.appetite(landing) }
}

spec fn resting_from(pour: Int, rests: [Rest]) -> Int { rests.count(rest => rest.pour == pour) }

pub spec fn resting_at(place: Place, rests: [Rest]) -> Int {
  rests.count(rest => rest.place == place)
}

pub spec fn on_rafters(rests: [Rest]) -> Int { resting_at(:rafters, rests) }

pub spec fn is_fed(stairway: Stairway) -> Bool {
  every landing: Landing {
    resting_at(:bowl(landing), stairway.rests) == stairway.night.appetite(landing)
  }
}

pub fn Stairway.new(night: Night) -> Stairway { Stairway { night } }

pub fn Stairway.amount_at(self, place: Place) -> Size {
  claim result == resting_at(place, @rests)

  @rests.count(rest => rest.place == place)
}

// Where each ladleful of a pour has come to rest.
pub fn Stairway.places_of(self, pour: Int) -> List<Place> {
  // Once the stairs are clear, there's a place for every ladleful that was poured.
  claim if @is_still() { result.size == (@pours.get(pour) else 0) }
  claim every place: Place {
    result.count(it => it == place) == @rests.count(rest => rest == Rest { pour, place })
  }

  @rests.filter(rest => rest.pour == pour).map(rest => rest.place).sorted_by(it => it.rank())
}

pub fn Stairway.is_everyone_fed(self) -> Bool {
  claim result == is_fed(self)

  Landing.all.all(it => @amount_at(:bowl(it)) == @night.appetite(it))
}

pub fn Stairway.in_library(self) -> Size {
  claim result == resting_at(:library(:mouse), @rests) + resting_at(:library(:hedgehog), @rests)

  @rests.count(rest => rest.place is :library(_))
}

pub fn Stairway.is_still(self) -> Bool { @surges.is_empty() }

pub fn Stairway.pour(edit self, ladlefuls: Size) {
  claim @pours == old @pours + [ladlefuls] and @rests == old @rests
  claim @surges == old @surges + [surge.poured(old @pours.size, ladlefuls)]

  @surges.push(surge.poured(@pours.size, ladlefuls))
  @pours.push(ladlefuls)
}

// A pour that goes straight up, and never reaches the stairs.
pub fn Stairway.spatter_rafters(edit self, ladlefuls: Size) {
  claim @pours == old @pours + [ladlefuls] and @surges == old @surges
  claim on_rafters(@rests) == on_rafters(old @rests) + ladlefuls
  claim is_fed(self) == is_fed(old self)

  lay_down(edit @rests, List.filled(ladlefuls, @pours.size), :rafters)
  @pours.push(ladlefuls)
}

pub fn Stairway.tick(edit self) {
  claim never panics
  claim @pours == old @pours and on_rafters(@rests) == on_rafters(old @rests)
  claim way_left(@surges) <= way_left(old @surges) - old @surges.size

  // Every surge runs on, and just those that reach a landing are shared out there.
  spec ran = surge.run(old @surges)
  claim @rests == rests_after(ran, @night, old @rests)
  claim @surges == ways.surges_after(ran, @night, old @rests)

  moved = surge.run(@surges)
  var running = List<Surge>(), starting = List<Surge>()
  for at, next in moved {
    invariant ladlefuls_in(running) + ladlefuls_in(starting) + @rests.size
      == ladlefuls_in(moved[..at]) + old @rests.size
    invariant every pour: Int {
      ladlefuls_from(pour, running) + ladlefuls_from(pour, starting) + resting_from(pour, @rests)
        == ladlefuls_from(pour, moved[..at]) + resting_from(pour, old @rests)
    }

    invariant no_bowl_overflows(@night, @rests)
    invariant every rest in @rests { can_be_reached(rest.place) }
    invariant on_rafters(@rests) == on_rafters(old @rests)
    invariant @rests == rests_after(moved[..at], @night, old @rests)
    invariant starting == started_by(moved[..at], @night, old @rests)
    invariant every it in starting { it.distance == 0 }
    invariant is_in_file(running + moved[at..], 0)
    invariant way_left(running) + way_left(starting) <= way_left(moved[..at])
    invariant running == moved[..at].filter(it => not ways.is_at_landing(it))

    if next.has_arrived() {
      arrive(next, @night, edit starting, edit @rests)
    } else {
      running.push(next)
    }
  }

  @surges = running + starting
}

// Shares a surge out at its landing, adding to the surges that are `starting` on lower staircases
// and to the soup that's at rest.
fn arrive(surge: Surge, night: Night, edit starting: List<Surge>, edit rests: List<Rest>) {
  proved require no_bowl_overflows(night, rests)
  claim never panics
  claim no_bowl_overflows(night, rests) and on_rafters(rests) == on_rafters(old rests)
  claim rests == old rests + coming_to_rest(surge, night, old rests)
  claim starting == old starting + running_on(surge, night, old rests)
  claim way_left(starting) <= way_left(old starting) + length_below(surge.staircase)
  claim ladlefuls_in(starting) + rests.size
    == ladlefuls_in(old starting) + old rests.size + surge.soup.size
  claim every pour: Int {
    ladlefuls_from(pour, starting) + resting_from(pour, rests)
      == ladlefuls_from(pour, old starting)
        + resting_from(pour, old rests)
        + surge.soup.count(number => number == pour)
  }

  landing = surge.staircase
  room = night.appetite(landing) - rests.count(rest => rest.place == :bowl(landing))
  split = split_at(surge, night, room)
  (leaping, behind) = (surge.soup[..split.leaping], surge.soup[split.leaping..])
  (served, turning) = (behind[..split.served], behind[split.served..])

  // Every ladleful is in just one of the three shares.
  prove surge.soup == leaping + served + turning

  lay_down(edit rests, served, :bowl(landing))
  if fork_at(landing) is some(fork) {
    // A corner costs a surge half of its speed, and a leap costs it nothing.
    send_down(edit starting, turning, fork.corner, surge.speed / 2)
    match fork.beyond {
      :stairs(staircase) => send_down(edit starting, leaping, staircase, surge.speed)
      :library => lay_down(edit rests, leaping, :library(landing))
    }
  } else {
    lay_down(edit rests, turning, :moat(landing))
  }
}

fn split_at(surge: Surge, night: Night, room: Size) -> Split {
  claim result.leaping + result.served + result.turning == surge.soup.size and result.served <= room
  claim result.leaping == ways.leapers(surge, night)
  claim result.served == ways.helping(surge, night, room)

  if fork_at(surge.staircase) is some(fork) {
    return divide(surge.depth(), surge.speed, night.shape(surge.staircase, fork), room)
  }

  // At a dead end the whole surge runs into the bowl, until that's full.
  served = min(surge.depth(), room)
  Split { leaping: 0, served, turning: surge.depth() - served }
}

fn send_down(edit surges: List<Surge>, soup: [Int], staircase: Landing, speed: Speed) {
  claim ladlefuls_in(surges) == ladlefuls_in(old surges) + soup.size
  claim every pour: Int {
    ladlefuls_from(pour, surges)
      == ladlefuls_from(pour, old surges) + soup.count(number => number == pour)
  }

  if not soup.is_empty() { surges.push(Surge { staircase, soup, speed }) }
}

fn lay_down(edit rests: List<Rest>, soup: [Int], place: Place) {
  claim every pour: Int {
    resting_from(pour, rests)
      == resting_from(pour, old rests) + soup.count(number => number == pour)
  }

  claim every it: Place {
    resting_at(it, rests) == resting_at(it, old rests) + (if it == place { soup.size } else { 0 })
  }

  rests.append(soup.map(pour => Rest { pour, place }))
}

// Runs on until all the soup has come to rest.
pub fn Stairway.settle(edit self) {
  claim terminates
  claim never panics
  claim @is_still() and @pours == old @pours
  claim on_rafters(@rests) == on_rafters(old @rests)

  while not @is_still() {
    decreases way_left(@surges)

    @tick()
  }
}
