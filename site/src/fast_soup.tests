// The switch for fast soup, as a player meets it.
import test_tabs { BrowserTab, css, wait }
import ./player {
  choose, choose_guests, figures, first_two_nights, has_soup_on_stairs, number_field, open_game,
  orders, pour,
}

with test_tabs

const bowls_after_seven: List<Text> = ["Cat 2/5", "Owl 1/3", "Mouse 1/3", "Toad 3/7"]

fn is_on(tab: BrowserTab, setting: Str = "Fast soup") -> Bool {
  shown = tab.attribute(setting, "aria-pressed")
  expect shown == "true" or shown == "false"
  shown == "true"
}

fn open_fast_game(address: Str = "/") -> BrowserTab {
  tab = open_game(address: address)
  tab.press("f")
  expect is_on(tab)
  tab
}

fn hold(tab: BrowserTab, time: Duration) {
  tab.key_down("space")
  wait(time)
  tab.key_up("space")
}

fn expect_stairs_to_clear(tab: BrowserTab, after: Duration, within: Duration) {
  wait(after)
  expect has_soup_on_stairs(tab)
  wait(within - after)
  expect not has_soup_on_stairs(tab)
}

fn verdict(tab: BrowserTab) -> List<Text> { tab.texts(css("#verdict")) }

test "it's off on a first visit, and seven ladlefuls take 7.4 seconds to clear" {
  tab = open_game()
  expect not is_on(tab)
  pour(tab, 7)
  expect_stairs_to_clear(tab, 7300ms, 7500ms)
  expect orders(tab) == bowls_after_seven
}

test "with it on, they take as long to froth and reach the same bowls, in a third of the time" {
  tab = open_fast_game()
  hold(tab, 1300ms)
  expect figures(tab) == ["29", "1 / par 4", "Dry"]
  expect_stairs_to_clear(tab, 2s, 3500ms)
  expect orders(tab) == bowls_after_seven
}

test "it costs no stars, and the last trickles run at no more than triple speed" {
  set_time_limit(2m)
  tab = open_fast_game()
  for size in [7, 6] {
    pour(tab, size)
    wait(4s)
  }

  pour(tab, 5)
  wait(2500ms)
  expect verdict(tab) == []
  wait(1500ms)
  expect verdict(tab) == ["A perfect supper!"]
  expect tab.texts(css(".totals .amount")).last() == "Still in the pot 18"
  expect first_two_nights(tab)[0] == "Monday, 3 stars"
}

test "it applies to a guest night that's opened by its address" {
  set_time_limit(2m)
  tab = open_fast_game()
  tab.visit("/?guest=42")
  tab.set_frame_rate(20)
  for size in [13, 7, 7, 9, 3, 7, 7, 7, 7] {
    pour(tab, size)
    wait(4500ms)
  }

  expect verdict(tab) == ["A perfect supper!"]
  expect tab.texts(css(".totals .amount")).last() == "Still in the pot 11"
  expect tab.texts(css(".picker .sr-only")) == ["Guest night 42, 3 stars"]
}

test "F applies to the soup that's on the stairs, and doesn't end a hold" {
  tab = open_game()
  pour(tab, 7)
  wait(1s)
  tab.press("f")
  expect_stairs_to_clear(tab, 2s, 3200ms)
  expect orders(tab) == bowls_after_seven

  tab.key_down("space")
  wait(500ms)
  tab.press("f")
  wait(600ms)
  tab.key_up("space")
  expect figures(tab) == ["23", "2 / par 4", "Dry"] and not is_on(tab)
}

test "what was saved before there was a switch is kept, and the switch outlasts a reload" {
  tab = open_game()
  tab.store(:local, "record", `{"best":{"monday":3}}`)
  tab.store(:local, "settings", `{"has_sound":false,"is_slow":true}`)
  tab.reload()
  expect first_two_nights(tab)[0] == "Monday, 3 stars"
  expect (is_on(tab, setting: "Sound"), is_on(tab, setting: "Slow motion")) == (false, true)
  expect not is_on(tab)

  tab.click("Fast soup")
  choose_guests(tab)
  tab.reload()
  expect is_on(tab) and not is_on(tab, setting: "Sound")
  tab.key_down("space")
  wait(2600ms)
  expect tab.is_visible("Let go to pour 7")
}

test "an F in the number's field leaves it off" {
  tab = open_game(address: "/?guest=1")
  tab.press_in(number_field, "f")
  expect not is_on(tab)
}
