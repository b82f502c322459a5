test "the night to play is the first that isn't won, and after that the first that isn't perfect" {
  var record = Record()
  record.note(:weekday(:monday), 2)
  record.note(:weekday(:tuesday), 1)
  expect record.day_to_play() == :tuesday

  for day in Day.all {
    record.note(:weekday(day), if day == :friday { 2 } else { 3 })
  }

  expect record.day_to_play() == :friday
  record.note(:weekday(:friday), 3)
  expect record.day_to_play() == :monday
}

test "the guest to play is the lowest with under two stars, and the total counts only guests" {
  var record = Record()
  record.note(:weekday(:monday), 3)
  expect (record.guest_to_play(), record.guest_stars()) == (1, 0)
  for (number, stars) in [(1, 2), (2, 1), (3, 3), (999, 3), (3, 1)] {
    record.note(:guest(number), stars)
  }

  expect (record.guest_to_play(), record.guest_stars()) == (2, 9)

  for number in 1..999 { record.note(:guest(number), 2) }
  expect (record.guest_to_play(), record.guest_stars()) == (1, 2000)
  expect record.day_to_play() == :tuesday
}

test "Sunday leads on to the guest to play, and a guest to the next number, even if that's won" {
  var record = Record()
  for number in [1, 2, 11] { record.note(:guest(number), 3) }
  expect record.night_after(:weekday(:saturday)) == :weekday(:sunday)
  expect record.night_after(:weekday(:sunday)) == :guest(3)
  expect record.night_after(:guest(10)) == :guest(11)
  expect record.night_after(:guest(998)) == :guest(999)
  expect record.night_after(:guest(999)) is none
}
