test "there are nine staircases, and each can be reached from the cauldron" {
  expect Landing.all.size == 9
  expect Landing.all.all(landing => landing.route().first() == top)
}

test "no two ways lead onto the same staircase" (landing: Landing) {
  forks = Landing.all.filter_map(other => fork_at(other))
  ways_in = forks.count(fork => fork.corner == landing)
    + forks.count(fork => fork.beyond == :stairs(landing))
  expect ways_in == (if landing == top { 0 } else { 1 })
}

test "a route lists the staircases from the top down" {
  expect Landing.toad.route() == [:cat, :owl, :mouse, :toad]
  expect Landing.dragon.route() == [:cat, :ghost, :dragon]
}
