test "the night to play is the first that isn't won, and after that the first that isn't perfect" {
  var record = Record()
  record.note(:monday, 2)
  record.note(:tuesday, 1)
  expect record.night_to_play() == :tuesday

  for night in Night.all {
    record.note(night, if night == :friday { 2 } else { 3 })
  }

  expect record.night_to_play() == :friday
  record.note(:friday, 3)
  expect record.night_to_play() == :monday
}
