const shape = Shape { gap: 600, lip: 2 }

test "a trickle turns the corner, less what the lodger scoops up" {
  expect divide(5, 400, shape, 9) == Split { leaping: 0, served: 2, turning: 3 }
  expect divide(5, 400, shape, 1) == Split { leaping: 0, served: 1, turning: 4 }
  expect divide(5, 400, shape, 0) == Split { leaping: 0, served: 0, turning: 5 }
}

test "a fast surge leaps, apart from what the lip holds back" {
  expect divide(12, 800, shape, 9) == Split { leaping: 10, served: 2, turning: 0 }
  expect divide(12, 5000, shape, 0) == Split { leaping: 10, served: 0, turning: 2 }
}

test "a surge in between divides, and half a ladleful doesn't get across" {
  expect divide(12, 700, shape, 9) == Split { leaping: 5, served: 2, turning: 5 }
  expect divide(9, 700, shape, 9) == Split { leaping: 3, served: 2, turning: 4 }
  expect divide(12, 619, shape, 9).leaping == 0
  expect divide(12, 620, shape, 9).leaping == 1
}

test "soup that's no deeper than the lip can't leap at any speed" {
  expect divide(2, 5000, shape, 0) == Split { leaping: 0, served: 0, turning: 2 }
  expect divide(1, 5000, shape, 9) == Split { leaping: 0, served: 1, turning: 0 }
}
