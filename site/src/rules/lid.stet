// The cauldron's lid. Froth builds up for as long as it's held, until it rattles and then blows
// off.
import ./night { LidLimit }

// The game's clock.
pub const ticks_a_second = 50

pub const ticks_a_ladleful = 10

// The lid starts to rattle this many ladlefuls short of its limit, so the largest surges take
// nerve.
const rattle_margin = 2

// How long the lid rattles before it blows off, and how long it then takes to fall back.
pub const warning_ticks = 60
pub const flight_ticks = 70

// Each number is how many ticks the lid has spent in that state.
pub type Lid = resting | held(Size) | rattling(Size) | off(Size)

pub fn Lid.is_down(self) -> Bool { self is :held(_) | :rattling(_) }

// The smallest surge that can't be had without a rattle.
pub fn first_rattling_size(limit: LidLimit) -> Size { limit - rattle_margin }

// How many ladlefuls have frothed up, if the pot has enough. Even the briefest press raises one.
pub fn Lid.froth(self, limit: LidLimit) -> Size {
  claim if @is_down() { 1 <= result <= limit } else { result == 0 }

  match self {
    :held(ticks) => min(1 + ticks / ticks_a_ladleful, limit)
    :rattling(ticks) => min(first_rattling_size(limit) + ticks / ticks_a_ladleful, limit)
    :resting | :off(_) => 0
  }
}

// The most ticks that the lid can be held for and still pour this size.
pub fn longest_hold(size: Size, limit: LidLimit) -> Int {
  if size < limit { return size * ticks_a_ladleful - 1 }
  (first_rattling_size(limit) - 1) * ticks_a_ladleful + warning_ticks - 1
}

// The lid a tick later.
pub fn Lid.next(self, limit: LidLimit) -> Lid {
  claim keeps_warning(self, result)
  claim if @is_on_time(limit) {
    result.is_on_time(limit) and result.ticks_left(limit) == max(@ticks_left(limit) - 1, 0)
  }

  // Holding on never loses any froth until the lid blows off, and skips no size.
  claim if @is_on_time(limit) and @is_down() and not blows_off(self, result) {
    result.is_down() and 0 <= result.froth(limit) - @froth(limit) <= 1
  }

  claim if not @is_down() { not result.is_down() }

  calm_ticks = (first_rattling_size(limit) - 1) * ticks_a_ladleful
  match self {
    :resting => :resting
    :held(ticks) => if ticks + 1 < calm_ticks { :held(ticks + 1) } else { :rattling(0) }
    :rattling(ticks) => if ticks + 1 < warning_ticks { :rattling(ticks + 1) } else { :off(0) }
    :off(ticks) => if ticks + 1 < flight_ticks { :off(ticks + 1) } else { :resting }
  }
}

// Whether the lid hasn't yet spent longer in its state than it's meant to.
pub spec fn Lid.is_on_time(self, limit: LidLimit) -> Bool {
  match self {
    :resting => true
    :held(ticks) => ticks < calm_time(limit)
    :rattling(ticks) => ticks < warning_ticks
    :off(ticks) => ticks < flight_ticks
  }
}

// How many ticks it would take the lid to come to rest, if nobody let go of it.
pub spec fn Lid.ticks_left(self, limit: LidLimit) -> Int {
  match self {
    :resting => 0
    :held(ticks) => calm_time(limit) - ticks + warning_ticks + flight_ticks
    :rattling(ticks) => warning_ticks - ticks + flight_ticks
    :off(ticks) => flight_ticks - ticks
  }
}

spec fn calm_time(limit: LidLimit) -> Int { (limit - rattle_margin - 1) * ticks_a_ladleful }

pub spec fn blows_off(before: Lid, after: Lid) -> Bool {
  before is :rattling(_) and after is :off(_)
}

// Whether the lid may go from one state to the other in a tick. A rattle counts up from zero, one
// tick at a time, and only the last tick of a full one can lead to the lid coming off.
pub spec fn keeps_warning(before: Lid, after: Lid) -> Bool {
  match after {
    :rattling(ticks) => ticks == 0 or (before is :rattling(earlier) and ticks == earlier + 1)
    :off(_) => before is :off(_) or (before is :rattling(ticks) and ticks + 1 >= warning_ticks)
    :resting | :held(_) => true
  }
}

// What that comes to for the player: in any history of the lid, tick by tick, it was rattling for
// the whole of the second before it came off.
pub proof fn always_rattles_first(history: [Lid], blown: Int) {
  require 0 < blown < history.size and history[0] == :resting
  require every at in 1..history.size { keeps_warning(history[at - 1], history[at]) }
  require history[blown] is :off(_) and history[blown - 1] is not :off(_)
  claim blown > ticks_a_second
  claim every at in blown - ticks_a_second..blown { history[at] is :rattling(_) }

  if history[blown - 1] is :rattling(ticks) { rattle_is_unbroken(history, blown - 1, ticks) }
}

proof fn rattle_is_unbroken(history: [Lid], now: Int, ticks: Int) {
  require 0 <= now < history.size and history[0] == :resting
  require every at in 1..history.size { keeps_warning(history[at - 1], history[at]) }
  require history[now] is :rattling(counted) and counted == ticks
  claim now > ticks
  claim every at in now - ticks..=now { history[at] is :rattling(_) }

  if ticks > 0 { rattle_is_unbroken(history, now - 1, ticks - 1) }
}
