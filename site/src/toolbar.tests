import test_tabs { css, role, wait }
import ./player { figures, open_game, orders, pour, serve, time_for }

with test_tabs

test "R starts the night over" {
  tab = open_game()
  pour(tab, 3)
  tab.press("r")
  expect figures(tab) == ["36", "0 / par 4", "Dry"]
}

test "slow motion halves the rate at which froth builds" {
  tab = open_game()
  tab.click("Slow motion")
  tab.key_down("space")
  wait(time_for(8))
  expect tab.is_visible("Let go to pour 4")
}

test "the settings are switched by their keys, and outlast a reload" {
  tab = open_game()
  expect tab.attribute("Sound", "aria-pressed") == "true"
  expect tab.attribute("Slow motion", "aria-pressed") == "false"
  tab.press("m")
  tab.press("s")
  tab.reload()
  expect tab.attribute("Sound", "aria-pressed") == "false"
  expect tab.attribute("Slow motion", "aria-pressed") == "true"
}

test "opening the help ends a hold without pouring, and Space then works its button" {
  tab = open_game()
  tab.key_down("space")
  wait(time_for(3))
  tab.press("?")
  expect tab.is_visible(role(:dialog, "How to play"))
  tab.key_up("space")
  tab.press_in("Back to the soup", "space")
  expect not tab.is_visible(role(:dialog, "How to play"))
  expect figures(tab) == ["36", "0 / par 4", "Dry"]
}

test "after a supper, Space presses buttons as usual" {
  set_time_limit(2m)
  tab = open_game()
  serve(tab, [14, 14, 8])
  tab.press_in("On to Tuesday", "space")
  expect figures(tab) == ["54", "0 / par 5", "Dry"]
}

test "slow motion doesn't slow the soup once the lid is let go" {
  tab = open_game()
  pour(tab, 10)
  tab.click("Slow motion")

  // Ten ladlefuls take 2.1 seconds to reach the cat.
  wait(2500ms)
  expect orders(tab)[0] == "Cat 2/5"
}

test "the help explains recipes and guests, and can be read to its end on a small phone" {
  tab = open_game()
  tab.resize(360, 553)
  tab.click("How to play")
  expect tab.texts(css("dialog li b"))[4..]
    == ["Stuck? Show the recipe.", "There are 999 guest nights."]
  tab.click("Back to the soup")
  expect tab.count(css("dialog")) == 0
}

test "the help lists fast soup and its key" {
  tab = open_game()
  tab.resize(360, 553)
  tab.click("How to play")
  expect tab.texts(css("dialog dt"))
    == ["Start over", "Slow motion", "Fast soup", "Sound", "How to play"]
  expect tab.texts(css("dialog dd")) == ["R", "S", "F", "M", "?"]
}
