import ./playing { monday, pass, played }

test "each ladleful is counted under the place where it ended" {
  var supper = played(monday, [[12], [9]])
  supper.press()
  pass(edit supper, 300)
  expect tally(supper) == Tally { bowls: 7, library: 5, moat: 9, rafters: 14, pot: 1 }
}
