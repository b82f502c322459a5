import ./forecast
import ./playing { hold_for, monday, played }

// Monday's supper, just as the last of these sizes is let go. The stairs clear after the others.
fn just_poured(sizes: [Size]) -> Supper {
  var supper = played(monday, sizes[..sizes.size - 1].map(size => [size]))
  hold_for(edit supper, sizes[sizes.size - 1])
  supper.release()
  supper
}

fn rate_after(sizes: [Size]) -> F64 {
  supper = just_poured(sizes)
  rate(supper, forecast.outlook(supper))
}

test "only trickles are hurried, and only once there's enough for everyone or the pot is empty" {
  expect rate_after([7]) == 1.0
  expect (rate_after([7, 7, 7]), rate_after([7, 7, 8])) == (2.5, 1.0)
  expect (rate_after([14, 14, 1, 7]), rate_after([14, 14, 8])) == (2.5, 1.0)
}
