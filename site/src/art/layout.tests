test "each track starts where the one above it ends, and goes down" (landing: Landing) {
  expect point_on(landing, 1.0, 0.0).distance_to(flight(landing).edge()) < 0.001
  expect point_on(landing, 0.0, 0.0).y < flight(landing).foot.y
  if landing.above() is some(above) { expect point_on(landing, 0.0, 0.0) == flight(above).edge() }
}

test "a corner reverses the soup's direction, and a leap keeps it" (landing: Landing) {
  fork = fork_at(landing) else return
  expect flight(fork.corner).heading() == -flight(landing).heading()
  if fork.beyond is :stairs(next) { expect flight(next).heading() == flight(landing).heading() }
}

test "the tail of a surge that has just divided is on the landing above" {
  expect point_on(:owl, 0.0, 20.0).distance_to(at(495.0, 472.0)) < 0.001
}
