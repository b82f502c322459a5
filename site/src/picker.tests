import test_tabs { BrowserTab, css, wait }
import ./player {
  choose, choose_guests, figures, follow_recipe, go_to_guest, guests_stars, let_stairs_clear,
  number_field, open_game, pour, recipe_steps, time_for, title, week_of_stars,
}

with test_tabs

fn refusal(tab: BrowserTab) -> Text { tab.texts(css(".refusal")).join("") }

test "going to another number keeps the win for the night that's left, and for no other" {
  set_time_limit(2m)
  tab = open_game()
  expect not tab.is_visible(number_field)
  week = week_of_stars(tab)
  choose_guests(tab)
  tab.click("Show the recipe")
  follow_recipe(tab)
  go_to_guest(tab, "42")
  expect (title(tab), recipe_steps(tab)) == ("Guest night 42, 0 stars", [])
  expect (week_of_stars(tab), guests_stars(tab)) == (week, "Guests, 3 stars")

  // The keys are the game's again.
  pour(tab, 3)
  expect figures(tab)[0] == "75"
  tab.reload()
  expect (title(tab), figures(tab)[0]) == ("Guest night 42, 0 stars", "78")
  choose(tab, :monday)
  expect tab.address() == "/"
  choose_guests(tab)
  expect title(tab) == "Guest night 2, 0 stars"

  tab.type(number_field, " 001 ")
  tab.click("Go")
  expect tab.texts(css(".picker .sr-only")) == ["Guest night 1, 3 stars"]
  expect (tab.address(), tab.value(number_field)) == ("/?guest=1", "")
}

test "anything but a number from 1 to 999 is refused, and that or its own leaves the supper alone" {
  tab = open_game(address: "/?guest=42")
  pour(tab, 3)
  before = figures(tab)
  expect before[1].starts_with("1 / ")
  for typed in ["0", "1000", "4.5", "r", "", " ", "-1", "4 2", "1e2", "99999999999999999999"] {
    go_to_guest(tab, typed)
    expect (typed, refusal(tab)) == (typed, "Type a whole number from 1 to 999.")
    expect (figures(tab), tab.address()) == (before, "/?guest=42")
    go_to_guest(tab, "42")
    expect (refusal(tab), figures(tab)) == ("", before)
  }
}

test "typing sets off no shortcut, and Space doesn't hold the lid there" {
  tab = open_game(address: "/?guest=42")
  pour(tab, 3)
  before = figures(tab)
  for key in ["r", "s", "f", "m", "?", "space"] { tab.press_in(number_field, key) }
  expect (figures(tab), tab.count(css("dialog"))) == (before, 0)
  expect tab.stored(:local, "settings") is none
}

test "a hold that began elsewhere still pours when Space is let go in the field" {
  tab = open_game(address: "/?guest=42")
  tab.key_down("space")
  wait(time_for(3))
  tab.focus(number_field)
  tab.key_up("space")
  expect figures(tab)[0] == "75" and tab.is_visible("Hold the lid")
}

test "a verdict is read out to someone who's typing, and leaves them their number and the focus" {
  set_time_limit(2m)
  tab = open_game(address: "/?guest=1")
  tab.click("Show the recipe")
  follow_recipe(tab)
  tab.type(number_field, "7")
  let_stairs_clear(tab)
  expect tab.texts(css(".sr-only[role=alert]")) == ["A perfect supper!"]
  expect tab.is_focused(number_field) and tab.value(number_field) == "7"
  expect tab.texts(css(".picker .sr-only")) == ["Guest night 1, 3 stars"]

  tab.press("enter")
  expect title(tab) == "Guest night 7, 0 stars" and tab.is_focused(css("#hold"))
  expect figures(tab)[..2] == ["68", "0 / par 7"]
}

test "a refusal is in view, even when the field is at the window's foot" {
  tab = open_game(address: "/?guest=10")
  tab.resize(1280, 640)
  tab.type(number_field, "r")
  tab.scroll_by(css(".orders"), 0.0, 1000.0)
  tab.press_in(number_field, "enter")
  box = tab.bounding_box(css(".refusal"))
  expect box.height > 0.0 and box.y + box.height <= 640.0
}
