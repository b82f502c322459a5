fn held_for(ticks: Int, limit: LidLimit) -> Lid {
  var lid = Lid.held(0)
  for _ in 0..ticks { lid = lid.next(limit) }
  lid
}

test "froth starts at one ladleful, and gains five a second up to the lid's limit" {
  expect [0, 9, 10, 50, 109, 110, 120, 130, 169].map(ticks => held_for(ticks, 14).froth(14))
    == [1, 1, 2, 6, 11, 12, 13, 14, 14]
}

test "the lid rattles from two ladlefuls short of its limit, then blows off and falls back" {
  expect held_for(109, 14) is :held(_)
  expect held_for(110, 14) is :rattling(_)
  expect held_for(169, 14) is :rattling(_)
  expect held_for(170, 14) is :off(_)
  expect held_for(239, 14) is :off(_)
  expect held_for(240, 14) is :resting
}

test "every size of surge can be had, for a fifth of a second or more" (limit: LidLimit) {
  sizes = List.filled_by(300, ticks => held_for(ticks, limit).froth(limit))
  for size in 1..=limit { expect sizes.count(it => it == size) >= 10 }
}
