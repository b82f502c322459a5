import test_tabs { css, wait }
import ./player { choose, figures, open_game, orders, pour, time_for }

with test_tabs

test "each night has its own pot, lid and lodgers" {
  tab = open_game()
  pour(tab, 3)
  choose(tab, :thursday)
  expect tab.texts(css(".story h2")) == ["A borrowed lid"]
  expect figures(tab) == ["56", "0 / par 5", "Dry"]
  expect tab.count(css(".gauge li")) == 10
  wait(8s)
  expect orders(tab) == [
    "Cat 0/6", "Owl 0/1", "Mouse 0/1", "Ghost 0/4", "Dragon 0/10", "Hedgehog 0/1", "Skeleton 0/4",
  ]
}

test "Thursday's advice feeds the dragon, even with half a second's delay" {
  tab = open_game()
  choose(tab, :thursday)
  pour(tab, 4)
  wait(500ms)
  pour(tab, 10)
  wait(6s)
  expect orders(tab).has("Dragon 10/10")
}

test "choosing the night that's being played doesn't start it over" {
  tab = open_game()
  pour(tab, 3)
  choose(tab, :monday)
  expect figures(tab) == ["33", "1 / par 4", "Dry"]
}

test "starting over in the middle of a hold pours nothing, and Space then holds the lid again" {
  tab = open_game()
  pour(tab, 2)
  tab.key_down("space")
  wait(time_for(5))
  tab.click("Start over")
  tab.key_up("space")
  expect figures(tab) == ["36", "0 / par 4", "Dry"]

  // The button still has the focus, and Space mustn't press it.
  pour(tab, 3)
  expect figures(tab) == ["33", "1 / par 4", "Dry"]
}
