import test_tabs { BrowserTab, css, role, wait }
import ./player {
  figures, open_game, open_on_touch_screen, orders, pour, serve, time_for, whole_pot,
}

with test_tabs

fn switches_on(tab: BrowserTab) -> List<Text> {
  switches: List<Text> = ["Slow motion", "Fast soup", "Sound"]
  switches.filter(it => tab.attribute(it, "aria-pressed") == "true")
}

test "R starts the night over" {
  tab = open_game()
  pour(tab, 3)
  tab.press("r")
  expect figures(tab) == ["36", "0 / par 4", "Dry"]
}

test "slow motion halves the rate at which froth builds" {
  tab = open_game()
  tab.click("Slow motion")
  tab.key_down("space")
  wait(time_for(8))
  expect tab.is_visible("Let go to pour 4")
}

test "the settings are switched by their keys, and outlast a reload" {
  tab = open_game()
  expect tab.attribute("Sound", "aria-pressed") == "true"
  expect tab.attribute("Slow motion", "aria-pressed") == "false"
  tab.press("m")
  tab.press("s")
  tab.reload()
  expect tab.attribute("Sound", "aria-pressed") == "false"
  expect tab.attribute("Slow motion", "aria-pressed") == "true"
}

test "opening the help ends a hold without pouring, and Space then works its button" {
  tab = open_game()
  tab.key_down("space")
  wait(time_for(3))
  tab.press("?")
  expect tab.is_visible(role(:dialog, "How to play"))
  tab.key_up("space")
  tab.press_in("Back to the soup", "space")
  expect not tab.is_visible(role(:dialog, "How to play"))
  expect figures(tab) == ["36", "0 / par 4", "Dry"]
}

test "after a supper, Space presses buttons as usual" {
  set_time_limit(2m)
  tab = open_game()
  serve(tab, whole_pot)
  tab.press_in("On to Tuesday", "space")
  expect figures(tab) == ["54", "0 / par 5", "Dry"]
}

test "slow motion doesn't slow the soup once the lid is let go" {
  tab = open_game()
  pour(tab, 10)
  tab.click("Slow motion")

  // Ten ladlefuls take 2.1 seconds to reach the cat.
  wait(2500ms)
  expect orders(tab)[0] == "Cat 2/5"
}

test "the help explains recipes and guests, and can be read to its end on a small phone" {
  tab = open_game()
  tab.resize(360, 553)
  tab.click("How to play")
  expect tab.texts(css("dialog li b"))[4..]
    == ["Stuck? Show the recipe.", "There are 999 guest nights."]
  tab.click("Back to the soup")
  expect tab.count(css("dialog")) == 0
}

test "the help lists fast soup and its key" {
  tab = open_game()
  tab.resize(360, 553)
  tab.click("How to play")
  expect tab.texts(css("dialog dt"))
    == ["Start over", "Slow motion", "Fast soup", "Sound", "How to play"]
  expect tab.texts(css("dialog dd")) == ["R", "S", "F", "M", "?"]
}

test "of all the shortcuts, only F works in the help" {
  tab = open_game()
  pour(tab, 3)
  tab.click("How to play")
  for key in ["r", "s", "m", "f", "?"] { tab.press(key) }
  expect tab.is_visible(role(:dialog, "How to play"))
  tab.press("escape")
  expect not tab.is_visible(role(:dialog, "How to play"))
  expect figures(tab) == ["33", "1 / par 4", "Dry"]
  expect switches_on(tab) == ["Fast soup", "Sound"]
}

test "clicking Sound leaves a hold by Space alone, but takes the focus from one by Enter" {
  (key, pot, pours) = each(("space", 29, 1), ("enter", 36, 0))
  tab = open_game()
  if key == "enter" { tab.focus(css("#hold")) }
  tab.key_down(key)
  wait(500ms)
  tab.click("Sound")
  wait(800ms)
  tab.key_up(key)
  expect figures(tab) == ["{pot}", "{pours} / par 4", "Dry"]
  expect switches_on(tab) == []
}

test "during a hold, a second finger does nothing on Slow motion, Sound or Start over" {
  tab = open_on_touch_screen()
  tab.resize(390, 800)
  tab.finger_down(css("#hold"), 20.0, 20.0)
  for button in ["Slow motion", "Sound", "Start over"] {
    wait(300ms)
    tab.finger_down(button, 10.0, 10.0, finger: 2)
    tab.finger_up(finger: 2)
  }

  wait(400ms)
  tab.finger_up()
  expect figures(tab) == ["29", "1 / par 4", "Dry"]
  expect switches_on(tab) == ["Sound"]
}
