import ./playing { hold_for, let_settle, monday, played, tuesday }

test "the outlook turns when the pot holds less than the bowls still want" {
  // The first leaves 6 ladlefuls for bowls that want 6, and the second 12 for bowls that want 14.
  expect outlook_for(played(monday, [[14], [8], [8]])) == :more_to_pour
  expect outlook_for(played(monday, [[14], [10]])) == :too_little_left
  expect outlook_for(played(monday, [[14], [7], [7], [4]])) == :enough_on_its_way
}

test "it isn't too late while another pour can sweep up soup that's going to waste" {
  var supper = played(tuesday, [[12], [9], [12], [2], [2], [6]])
  for size in [3, 2] {
    hold_for(edit supper, size)
    supper.release()
  }

  before_the_chase = outlook_for(supper)
  hold_for(edit supper, 4)
  supper.release()
  let_settle(edit supper)
  expect supper.is_everyone_fed()
  expect before_the_chase == :more_to_pour
}

test "with the pot empty, the outlook needn't wait for the last soup to land" {
  var supper = played(monday, [[10], [10], [6], [6]])
  hold_for(edit supper, 4)
  supper.release()
  expect (supper.pot, outlook_for(supper)) == (0, :enough_on_its_way)

  supper = played(monday, [[7], [7], [14]])
  hold_for(edit supper, 8)
  supper.release()
  expect (supper.pot, outlook_for(supper)) == (0, :too_little_left)
}

test "froth that's still being held isn't counted as on its way" {
  var supper = played(monday, [[7], [7]])
  hold_for(edit supper, 4)
  expect outlook_for(supper) == :more_to_pour
  supper.release()
  expect outlook_for(supper) == :enough_on_its_way
}
