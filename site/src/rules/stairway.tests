import ./guests
import ./night { GuestNumber }
import ./playing { monday, saturday, sunday, thursday, wednesday }
import ./weekdays { Day }

fn settled(night: Night, pours: [Size]) -> Stairway {
  var stairway = Stairway(night)
  for ladlefuls in pours {
    stairway.pour(ladlefuls)
    stairway.settle()
  }

  stairway
}

fn bowls(stairway: Stairway) -> List<(Landing, Size)> {
  Landing.all.map(landing => (landing, stairway.amount_at(:bowl(landing)))).filter(it => it.1 > 0)
}

test "a trickle turns at every corner, and leaves a little on each landing" {
  expect bowls(settled(sunday, [5])) == [(:cat, 2), (:owl, 1), (:mouse, 1), (:toad, 1)]
}

test "a large surge leaps two gaps, and leaves only what the lips hold back" {
  expect bowls(settled(wednesday, [16])) == [(:cat, 2), (:ghost, 2), (:dragon, 12)]
}

test "what a dead end's bowl can't hold drains into the moat" {
  stairway = settled(wednesday, [16, 16])
  expect stairway.amount_at(:bowl(:dragon)) == 18
  expect stairway.amount_at(:moat(:dragon)) == 6
}

test "soup that leaps the hedgehog's gap lands in the library" {
  expect settled(monday, [10]).in_library() == 0
  expect settled(monday, [12]).in_library() > 0
}

test "soup that leaps the mouse's gap lands in the library, and the rest turns down to the toad" {
  // Five ladlefuls are above the lip, and this speed is halfway to a full leap.
  var starting = List<Surge>(), rests = List<Rest>()
  surge = Surge { staircase: :mouse, soup: [0, 1, 2, 3, 4, 5], speed: 620 }
  arrive(surge, wednesday, edit starting, edit rests)
  expect rests.map(rest => (rest.pour, rest.place))
    == [(2, :bowl(:mouse)), (0, :library(:mouse)), (1, :library(:mouse))]
  expect starting == [Surge { staircase: :toad, soup: [3, 4, 5], speed: 310 }]
}

test "the same surge divides differently on a landing of another shape" {
  // Ten ladlefuls reach the cat at a speed of 860. Eight clear her usual gap, but Saturday's is
  // wider and has a higher lip, so only two do.
  expect bowls(settled(wednesday, [10])) == [(:cat, 2), (:ghost, 2), (:hedgehog, 1), (:skeleton, 5)]
  expect bowls(settled(saturday, [10]))
    == [(:cat, 3), (:owl, 2), (:mouse, 2), (:toad, 1), (:ghost, 2)]
}

test "an overtaken trickle is carried farther than either surge would go alone" {
  expect settled(thursday, [4, 10]).amount_at(:bowl(:dragon)) == 0

  var stairway = Stairway(thursday)
  stairway.pour(4)
  for _ in 0..110 { stairway.tick() }
  stairway.pour(10)
  stairway.settle()
  expect stairway.amount_at(:bowl(:dragon)) == 10
  expect stairway.rests.count(rest => rest == Rest { pour: 0, place: :bowl(:dragon) }) == 4
}

test "each ladleful is laid to rest in the tick when it gets there" {
  var stairway = Stairway(monday), landed = List<List<Place>>()
  stairway.pour(3)
  while not stairway.is_still() {
    before = stairway.rests.size
    stairway.tick()
    if stairway.rests.size > before { landed.push(stairway.rests[before..].map(it => it.place)) }
  }

  expect landed == [[:bowl(:cat), :bowl(:cat)], [:bowl(:owl)]]
}

type PourSize = Int where 1 <= it <= 16

test "however pours overlap, none passes through another, and all soon come to rest" (
  day: Day,
  guest: GuestNumber,
  pours: [(PourSize, u8); 6],
) {
  night = each(day.night(), guests.night_for(guest))
  var stairway = Stairway(night)
  for (ladlefuls, pause) in pours {
    stairway.pour(ladlefuls)
    for _ in 0..=pause {
      stairway.tick()
      expect leaders_come_first(stairway.surges)
    }
  }

  for _ in 0..750 { stairway.tick() }
  expect stairway.is_still()
  expect stairway.rests.size == pours.sum(pour => pour.0)
}

fn leaders_come_first(surges: [Surge]) -> Bool {
  Landing.all.all(staircase => {
    distances = surges.filter(it => it.staircase == staircase).map(it => it.distance)
    distances.reversed() == distances.sorted()
  })
}
