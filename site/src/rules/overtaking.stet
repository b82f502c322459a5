// What has to be true of surges that share a staircase. Only claims use this.
import ./surge { Surge, inertia, pace }
import ./tower { Landing }

// How fast a surge goes in the next tick, and how far it gets if nothing is in its way.
pub spec fn next_speed(surge: Surge) -> Int {
  surge.speed + (pace(surge.soup.size, surge.staircase) - surge.speed) / inertia
}

pub spec fn reach(surge: Surge) -> Int { surge.distance + next_speed(surge) }

// The soup that's on a staircase, from the front of its first surge to the back of its last.
pub spec fn soup_on(staircase: Landing, surges: [Surge]) -> [Int] {
  surges.flat_map(surge => if surge.staircase == staircase { surge.soup[..] } else { [] })
}

// Whether each surge is at least `gap` behind all that came onto its staircase before it.
pub spec fn is_in_file(surges: [Surge], gap: Int) -> Bool {
  every later in 0..surges.size {
    every earlier in 0..later {
      surges[earlier].staircase != surges[later].staircase
        or surges[earlier].distance >= surges[later].distance + gap
    }
  }
}

// Whether a tick leaves this surge short of all that are ahead of it.
spec fn stays_behind(surges: [Surge], at: Int) -> Bool {
  require 0 <= at < surges.size

  every earlier in 0..at {
    surges[earlier].staircase != surges[at].staircase or reach(surges[earlier]) > reach(surges[at])
  }
}

spec fn gets_to(surge: Surge, later: Surge) -> Bool {
  later.staircase == surge.staircase and later.distance == reach(surge)
}

// Whether the surges `after` a tick are just where the first `count` from `before` it get to,
// leaving out only those that catch up with another.
pub spec fn leaders_go_on(before: [Surge], count: Int, after: [Surge]) -> Bool {
  require 0 <= count <= before.size

  (every later in after {
    any at in 0..count { gets_to(before[at], later) }
  })
    and every at in 0..count {
      if stays_behind(before, at) {
        any later in after { gets_to(before[at], later) }
      }
    }
}

// Whether there's a surge on this one's staircase that's as fast and as deep as it would be alone.
pub spec fn is_carried(surge: Surge, after: [Surge]) -> Bool {
  any later in after {
    later.staircase == surge.staircase
      and later.speed >= next_speed(surge)
      and later.soup.size >= surge.soup.size
  }
}

// Whether this is a surge from `before`, a tick later, with its own soup and its own speed.
pub spec fn runs_alone(later: Surge, before: [Surge]) -> Bool {
  any surge in before {
    gets_to(surge, later) and later.soup == surge.soup and later.speed == next_speed(surge)
  }
}

// Whether one of the surges from `before` brought this speed at least this far down its staircase.
pub spec fn has_inherited_speed(later: Surge, before: [Surge]) -> Bool {
  any surge in before {
    surge.staircase == later.staircase
      and reach(surge) >= later.distance
      and next_speed(surge) == later.speed
  }
}

// Adding a chaser's soup to the last surge on its staircase puts it behind all that's there.
pub proof fn joining_keeps_order(before: [Surge], after: [Surge], at: Int, chaser: Surge) {
  require 0 <= at < before.size and after.size == before.size
  require after == before[..at] + [after[at]] + before[at + 1..]
  require before[at].staircase == chaser.staircase and after[at].staircase == chaser.staircase
  require after[at].soup == before[at].soup + chaser.soup
  require every it in before[at + 1..] { it.staircase != chaser.staircase }
  claim every staircase: Landing {
    soup_on(staircase, after) == soup_on(staircase, before) + soup_on(staircase, [chaser])
  }

  prove before == before[..at] + [before[at]] + before[at + 1..]
  prove soup_on(chaser.staircase, before[at + 1..]).is_empty()
}
