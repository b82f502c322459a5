import test_tabs { BrowserTab, css, open_tab }
import ./player {
  choose, choose_guests, figures, follow_recipe, let_stairs_clear, open_game, orders, recipe_steps,
  title, verdict_shown,
}

with test_tabs

// All that the page says about a night. The gauge's columns follow from its lid and its landings.
fn night_shown(tab: BrowserTab) -> List<Text> {
  tab.click("Show the recipe")
  columns = List.filled_by(
    tab.count(css(".gauge li")),
    i => tab.name_of(css(".gauge li:nth-child({i + 1})")),
  )
  [title(tab)] + figures(tab) + orders(tab) + recipe_steps(tab) + columns
}

test "the address names the guest night, and gives another browser the same one" {
  tab = open_game()
  choose_guests(tab)
  expect tab.address() == "/?guest=1"
  friend = open_tab(tab.address(), browser: "friend")
  expect title(friend) == "Guest night 1, 0 stars"
  expect night_shown(friend) == night_shown(tab)

  choose(tab, :monday)
  expect tab.address() == "/"
}

test "any other value opens the page as usual, and is dropped from the address" {
  set_time_limit(2m)
  tab = open_game()
  for value in ["1000", "soup", "0", "-1", "4.5", "042", "42x", "", "99999999999999999999"] {
    tab.visit("/?guest={value}")
    expect (value, title(tab), tab.address()) == (value, "A light supper", "/")
  }
}

test "a link that has picked up more on its way still starts its night" {
  tab = open_game(address: "/?guest=42&from=chat#top")
  expect (title(tab), tab.address()) == ("Guest night 42, 0 stars", "/?guest=42")
}

test "changing nights adds nothing to the history, and leaves the focus on the tabs" {
  tab = open_game(address: "/?before")
  tab.visit("/")
  for (key, address) in [("left", "/?guest=1"), ("left", "/"), ("right", "/?guest=1")] {
    tab.press_in(css("[role=tab][aria-selected=true]"), key)
    expect tab.address() == address
    expect tab.is_focused(css("[role=tab][aria-selected=true]"))
  }

  tab.back()
  expect tab.address() == "/?before"
}

// Follows the recipe, and returns the buttons that the verdict offers.
fn expect_win_by_chase(number: GuestNumber, pause: Duration) -> List<Text> {
  tab = open_game(address: "/?guest={number}")
  expect orders(tab).any(it => it.starts_with("Dragon 0/"))
  expect not night_shown(tab).any(it => it.starts_with("Pour ") and it.contains("Dragon"))
  follow_recipe(tab, pause: pause)
  let_stairs_clear(tab)
  expect verdict_shown(tab) == ["A perfect supper!"]
  expect tab.is_visible("in {tab.count(css(".pours .trace")) + 1} pours or fewer")
  left = tab.texts(css(".totals .amount:last-child b"))[0].to_int() else 0
  expect tab.has_text(css(".totals .amount:last-child"), "Still in the pot") and 4 <= left <= 12
  tab.texts(css(".onward button"))
}

test "guest night 10 is won by its chase, with no pause or with half a second's" {
  set_time_limit(5m)
  expect expect_win_by_chase(10, each(0s, 500ms)) == ["Cook it again", "On to guest night 11"]
}

test "so is guest night 995" {
  set_time_limit(5m)
  expect expect_win_by_chase(995, each(0s, 500ms)) == ["Cook it again", "On to guest night 996"]
}

test "guest night 999 offers no next night" {
  set_time_limit(2m)
  tab = open_game(address: "/?guest=999")
  tab.click("Show the recipe")
  follow_recipe(tab)
  let_stairs_clear(tab)
  expect tab.texts(css("#verdict, .onward button")) == ["A perfect supper!", "Cook it again"]
}
