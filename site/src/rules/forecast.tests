import ./guests
import ./night { GuestNumber }
import ./playing { PourSize, after_pours, hold_for, let_settle, monday, played }
import ./weekdays { Day }

test "what's still to land is the froth and the soup on the stairs, and not what has landed" {
  var supper = played(monday, [[1]])
  hold_for(edit supper, 2)
  supper.release()
  hold_for(edit supper, 1)
  expect still_to_land(supper) == [:bowl(:cat), :bowl(:cat), :bowl(:cat)]
}

test "what's forecast at the moment of letting go is what happens" (
  day: Day,
  guest: GuestNumber,
  pours: [(PourSize, u8); 3],
  last: PourSize,
) {
  night = each(day.night(), guests.night_for(guest))
  var supper = after_pours(night, pours)
  hold_for(edit supper, last)
  forecast = outcome(supper)
  supper.release()
  let_settle(edit supper)
  expect supper.stairway.rests == forecast.rests
}
