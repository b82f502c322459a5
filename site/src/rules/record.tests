test "the night to play is the first that isn't won, and after that the first that isn't perfect" {
  var record = Record()
  record.note(:weekday(:monday), 2)
  record.note(:weekday(:tuesday), 1)
  expect record.day_to_play() == :tuesday

  for day in Day.all {
    record.note(:weekday(day), if day == :friday { 2 } else { 3 })
  }

  expect record.day_to_play() == :friday
  record.note(:weekday(:friday), 3)
  expect record.day_to_play() == :monday
}
