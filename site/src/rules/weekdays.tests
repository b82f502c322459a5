// The gap and the lip at the cat's, the owl's, the mouse's, the ghost's and the hedgehog's
// landings.
fn shapes(day: Day) -> List<(Size, Size)> {
  Landing.all.filter_map(landing => {
    shape = day.night().shape(landing, try tower.fork_at(landing))
    some((shape.gap, shape.lip))
  })
}

// The claims and the model both take a night's shapes on trust, so they're written out here.
test shapes {
  :monday    => [(620, 2), (480, 1), (600, 1), (1180, 2), (780, 1)]
  :tuesday   => [(620, 2), (480, 1), (520, 1), (1180, 2), (780, 1)]
  :wednesday => [(620, 2), (480, 1), (520, 1), (1180, 2), (780, 1)]
  :thursday  => [(620, 2), (480, 1), (520, 1), (1000, 2), (900, 1)]
  :friday    => [(620, 2), (480, 1), (440, 1), (1180, 2), (660, 1)]
  :saturday  => [(800, 3), (560, 2), (480, 2), (1300, 3), (700, 2)]
  :sunday    => [(620, 2), (480, 1), (480, 1), (1240, 2), (820, 1)]
}

test "each night leads on to the next, and Sunday is the last" {
  expect Day.all.filter_map(day => day.next()) == Day.all[1..]
}
