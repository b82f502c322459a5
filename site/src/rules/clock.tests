import ./outlook { outlook_for }
import ./playing { hold_for, monday, pass, played }

// Monday's supper, just as the last of these sizes is let go. The stairs clear after the others.
fn just_poured(sizes: [Size]) -> Supper {
  var supper = played(monday, sizes[..sizes.size - 1].map(size => [size]))
  hold_for(edit supper, sizes[sizes.size - 1])
  supper.release()
  supper
}

fn rate_after(sizes: [Size], ticks: Int = 0, is_fast: Bool = false) -> F64 {
  var supper = just_poured(sizes)
  pass(edit supper, ticks)
  rate(supper, outlook_for(supper), ticks, is_fast: is_fast)
}

test "only trickles are hurried, and only once there's enough for everyone or the pot is empty" {
  expect rate_after([7]) == 1.0
  expect (rate_after([7, 7, 7]), rate_after([7, 7, 8])) == (2.5, 1.0)
  expect (rate_after([14, 14, 1, 7]), rate_after([14, 14, 8])) == (2.5, 1.0)
}

test "fast soup waits out a chase's pause, unless the pot is empty, and is then just triple" {
  for (ticks, rates) in [(29, (1.0, 2.5)), (30, (3.0, 3.0))] {
    expect rate_after([7, 7, 1], ticks: ticks, is_fast: true) == rates.0
    expect rate_after([7, 7, 7], ticks: ticks, is_fast: true) == rates.1
  }

  expect rate_after([14, 14, 8], is_fast: true) == 3.0
}
