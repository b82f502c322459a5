// Where each share of a surge has to go when it reaches a landing. Only claims use this. It's read
// off the picture in tower.stet, and is kept apart from `fork_at` and `arrive` so as to check them.
import ./fork { share_across }
import ./night { Night }
import ./stairway { Place, Rest, resting_at }
import ./surge { Speed, Surge }
import ./tower { Landing, fork_at }

// The staircase around a landing's corner. A dead end has none.
pub spec fn turns_onto(landing: Landing) -> Landing? {
  match landing {
    :cat => Landing.owl
    :owl => Landing.mouse
    :mouse => Landing.toad
    :ghost => Landing.hedgehog
    :hedgehog => Landing.skeleton
    :bat | :toad | :dragon | :skeleton => none
  }
}

// The staircase on the far side of a landing's gap.
pub spec fn leaps_onto(landing: Landing) -> Landing? {
  match landing {
    :cat => Landing.ghost
    :owl => Landing.bat
    :ghost => Landing.dragon
    else => none
  }
}

spec fn overlooks_library(landing: Landing) -> Bool { landing is :mouse | :hedgehog }

spec fn is_dead_end(landing: Landing) -> Bool { turns_onto(landing) is none }

// The tower has no drain at a fork, and only two gaps that are over the library.
pub spec fn can_be_reached(place: Place) -> Bool {
  match place {
    :library(landing) => overlooks_library(landing)
    :moat(landing) => is_dead_end(landing)
    :bowl(_) | :rafters => true
  }
}

// How many ladlefuls leap. They're the ones at the front.
pub spec fn leapers(surge: Surge, night: Night) -> Int {
  opaque

  claim 0 <= result <= surge.soup.size

  fork = fork_at(surge.staircase) else return 0
  share_across(surge.soup.size, surge.speed, night.shape(surge.staircase, fork))
}

// How many the lodger takes from behind those, if the bowl has this much room. The tail turns.
pub spec fn helping(surge: Surge, night: Night, room: Int) -> Int {
  opaque

  claim 0 <= result <= surge.soup.size - leapers(surge, night)

  wanted = min(surge.soup.size, max(room, 0))
  fork = fork_at(surge.staircase) else return wanted
  min(wanted, night.shape(surge.staircase, fork).lip)
}

// The ladlefuls of a surge that go no farther than its landing. `rests` are those that came before.
pub spec fn coming_to_rest(surge: Surge, night: Night, rests: [Rest]) -> [Rest] {
  (landing, front) = (surge.staircase, leapers(surge, night))
  tail = front + helping(surge, night, room_left(landing, night, rests))
  served = at_rest(surge, front, tail, :bowl(landing))
  if overlooks_library(landing) { return served + at_rest(surge, 0, front, :library(landing)) }
  if is_dead_end(landing) {
    return served + at_rest(surge, tail, surge.soup.size, :moat(landing))
  }

  served
}

// The surges that the rest of it becomes. A corner halves its speed, and a leap keeps it.
pub spec fn running_on(surge: Surge, night: Night, rests: [Rest]) -> [Surge] {
  (landing, front) = (surge.staircase, leapers(surge, night))
  tail = front + helping(surge, night, room_left(landing, night, rests))
  setting_off(surge, tail, surge.soup.size, turns_onto(landing), surge.speed / 2)
    + setting_off(surge, 0, front, leaps_onto(landing), surge.speed)
}

spec fn room_left(landing: Landing, night: Night, rests: [Rest]) -> Int {
  night.appetite(landing) - resting_at(:bowl(landing), rests)
}

spec fn at_rest(surge: Surge, from: Int, to: Int, place: Place) -> [Rest] {
  require 0 <= from <= to <= surge.soup.size

  surge.soup[from..to].map(pour => Rest { pour, place })
}

spec fn setting_off(surge: Surge, from: Int, to: Int, onto: Landing?, speed: Speed) -> [Surge] {
  require 0 <= from <= to <= surge.soup.size

  staircase = onto else return []
  if from == to {
    []
  } else {
    [Surge { staircase, soup: surge.soup[from..to], speed, distance: 0 }]
  }
}

pub spec fn is_at_landing(surge: Surge) -> Bool { surge.distance >= surge.staircase.length }

// All that's at rest once each of these surges that has reached its landing has been shared out.
pub spec fn rests_after(surges: [Surge], night: Night, rests: [Rest]) -> [Rest] {
  last = surges.last() else return rests
  before = rests_after(surges[..surges.size - 1], night, rests)
  if is_at_landing(last) { before + coming_to_rest(last, night, before) } else { before }
}

// The surges that then start down lower staircases.
pub spec fn started_by(surges: [Surge], night: Night, rests: [Rest]) -> [Surge] {
  last = surges.last() else return []
  earlier = surges[..surges.size - 1]
  started = started_by(earlier, night, rests)
  if not is_at_landing(last) { return started }
  started + running_on(last, night, rests_after(earlier, night, rests))
}

// All that's then on the stairs.
pub spec fn surges_after(surges: [Surge], night: Night, rests: [Rest]) -> [Surge] {
  surges.filter(it => not is_at_landing(it)) + started_by(surges, night, rests)
}
