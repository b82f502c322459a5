// How surges run down a staircase, and what happens when one catches up with another.
import ./clearing { way_left }
import ./overtaking {
  has_inherited_speed, is_carried, is_in_file, leaders_go_on, next_speed, reach, runs_alone,
  soup_on,
}
import ./tower { Landing, top }

// Soup doesn't run any faster for being deeper than this.
const deepest_that_counts = 20

// Each tick, a surge's speed closes one part in this many of the difference from its pace.
pub const inertia = 32

// No staircase is steep enough for soup to go faster than this.
pub type Speed = Int where 0 <= it <= 3000

// `soup` has an item for each ladleful, front first, and that's the number of the pour it came
// from. `distance` is how far down its staircase the surge has run.
pub data Surge {
  staircase: Landing,
  soup: List<Int>,
  speed: Speed,
  distance: Size = 0,
  has_just_overtaken: Bool = false,
}

pub fn Surge.depth(self) -> Size { @soup.size }

pub fn Surge.has_arrived(self) -> Bool { @distance >= @staircase.length }

// The speed that soup of this depth settles to on a staircase.
pub fn pace(depth: Size, staircase: Landing) -> Speed {
  counted = min(depth, deepest_that_counts)
  260 + 6 * counted * counted + staircase.slope
}

pub proof fn deeper_never_runs_slower(shallow: Size, deep: Size, staircase: Landing) {
  require shallow <= deep
  claim pace(shallow, staircase) <= pace(deep, staircase)
}

// A surge as it leaves the cauldron.
pub fn poured(pour: Int, ladlefuls: Size) -> Surge {
  claim result.staircase == :cat and result.distance == 0 and result.speed == pace(ladlefuls, :cat)

  Surge { staircase: top, soup: List.filled(ladlefuls, pour), speed: pace(ladlefuls, top) }
}

fn Surge.moved_on(self) -> Surge {
  proved require not @has_arrived()
  claim never panics

  // Soup never sticks on the stairs.
  claim result.distance > @distance
  claim result.soup == @soup and result.staircase == @staircase
  claim result.speed == next_speed(self) and result.distance == reach(self)

  speed = @speed + (pace(@depth(), @staircase) - @speed) / inertia
  Surge { ..self, speed, distance: @distance + speed, has_just_overtaken: false }
}

// The slow soup is pushed along in front, so it's the first to leap at the next gap.
fn Surge.swept_up_by(self, chaser: Surge) -> Surge {
  claim result.soup == @soup + chaser.soup
  claim result.speed == max(@speed, chaser.speed)

  Surge {
    ..self,
    soup: @soup + chaser.soup,
    speed: max(@speed, chaser.speed),
    has_just_overtaken: true,
  }
}

pub spec fn ladlefuls_in(surges: [Surge]) -> Int { surges.sum(surge => surge.soup.size) }

pub spec fn ladlefuls_from(pour: Int, surges: [Surge]) -> Int {
  surges.sum(surge => surge.soup.count(number => number == pour))
}

// Moves every surge on by a tick, and joins each one that catches up with the one ahead of it.
// Surges are listed in the order that they came onto their staircases, so leaders come first.
pub fn run(surges: [Surge]) -> List<Surge> {
  proved require every surge in surges { not surge.has_arrived() }
  claim never panics
  claim ladlefuls_in(result) == ladlefuls_in(surges)
  claim every pour: Int { ladlefuls_from(pour, result) == ladlefuls_from(pour, surges) }

  // No surge is left level with one that it was following, or past it, and no ladleful changes
  // places with another. So surges that meet have been joined, with the slow soup in front.
  claim is_in_file(result, 1)
  claim every staircase: Landing { soup_on(staircase, result) == soup_on(staircase, surges) }

  // No others are joined, and joining doesn't cost a surge any speed or depth.
  claim leaders_go_on(surges, surges.size, result)
  claim every surge in surges { is_carried(surge, result) }

  // No surge gains speed from nowhere, and only one that's just been joined has changed its soup.
  claim every later in result { has_inherited_speed(later, surges) }
  claim every later in result { later.has_just_overtaken or runs_alone(later, surges) }
  claim result.count(later => later.has_just_overtaken) <= surges.size - result.size

  // Every surge gets some of the way.
  claim way_left(result) <= way_left(surges) - surges.size

  var moved = List<Surge>()
  for done, surge in surges {
    invariant every it: Landing { soup_on(it, moved) == soup_on(it, surges[..done]) }
    invariant way_left(moved) <= way_left(surges[..done]) - done
    invariant leaders_go_on(surges, done, moved)
    invariant moved.count(it => it.has_just_overtaken) <= done - moved.size

    chaser = surge.moved_on()
    ahead = moved.find_last_where(other => other.staircase == chaser.staircase)
    if ahead is some(at) and moved[at].distance <= chaser.distance {
      spec before = moved
      moved[at] = moved[at].swept_up_by(chaser)
      proof overtaking.joining_keeps_order(before, moved, at, chaser)
    } else {
      moved.push(chaser)
    }
  }

  moved
}
