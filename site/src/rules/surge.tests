fn after(ticks: Int, surges: List<Surge>) -> List<Surge> {
  var now = copy surges
  for _ in 0..ticks { now = run(now) }
  now
}

test "a deep surge runs faster than a trickle" {
  expect after(10, [poured(1, 1)])[0].distance == 2660
  expect after(10, [poured(1, 10)])[0].distance == 8600
}

test "a surge that's too fast for its depth slows down, and a slow one gathers speed" {
  expect run([Surge { ..poured(1, 10), speed: 1180 }])[0].speed == 1170
  expect run([Surge { ..poured(1, 10), speed: 540 }])[0].speed == 550
}

test "a fast surge overtakes a slow one, and pushes it along in front" {
  slow = Surge { ..poured(1, 2), distance: 5000 }

  // The chaser gains 860 - 284 a tick, so it needs nine ticks.
  expect after(8, [slow, poured(2, 10)]).size == 2
  expect after(9, [slow, poured(2, 10)]) == [
    Surge {
      staircase: top,
      soup: [1, 1] + List.filled(10, 2),
      speed: 860,
      distance: 7556,
      has_just_overtaken: true,
    },
  ]
}

test "a slow surge falls behind a fast one" {
  expect after(100, [Surge { ..poured(1, 10), distance: 100 }, poured(2, 2)]).size == 2
}

test "surges on different staircases never meet" {
  slow = Surge { ..poured(1, 2), staircase: :owl, distance: 100 }
  expect after(20, [slow, poured(2, 10)]).size == 2
}

test "a chaser joins the nearest surge ahead of it" {
  far = Surge { ..poured(1, 1), distance: 50_000 }
  near = Surge { ..poured(2, 1), distance: 100 }
  expect run([far, near, poured(3, 10)]).map(surge => surge.depth()) == [1, 11]
}

test "on every staircase, a chaser joins as soon as it draws level, and not before" {
  for staircase in Landing.all {
    slow = Surge { staircase, soup: [1], speed: pace(1, staircase) }
    fast = Surge { staircase, soup: List.filled(10, 2), speed: pace(10, staircase) }
    gain = fast.speed - slow.speed
    level = run([Surge { ..slow, distance: gain }, fast])
    expect level.map(it => (it.staircase, it.soup)) == [(staircase, [1] + fast.soup)]
    expect run([Surge { ..slow, distance: gain + 1 }, fast]).size == 2
  }
}
