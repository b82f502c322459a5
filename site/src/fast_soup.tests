// The switch for fast soup, as a player meets it.
import test_tabs { BrowserTab, css, open_tab, wait }
import ./art/point { at }
import ./player {
  choose, choose_guests, color_in_picture, empty_the_pot, figures, first_two_nights, follow_recipe,
  has_soup_on_stairs, is_soup, let_stairs_clear, number_field, open_game, orders, pour, time_for,
  verdict_shown,
}

with test_tabs

const bowls_after_seven: List<Text> = ["Cat 2/5", "Owl 1/3", "Mouse 1/3", "Toad 3/7"]

fn is_on(tab: BrowserTab, setting: Str = "Fast soup") -> Bool {
  shown = tab.attribute(setting, "aria-pressed")
  expect shown == "true" or shown == "false"
  shown == "true"
}

fn open_fast_game(address: Str = "/") -> BrowserTab {
  tab = open_game(address: address)
  tab.press("f")
  expect is_on(tab)
  tab
}

fn hold(tab: BrowserTab, time: Duration) {
  tab.key_down("space")
  wait(time)
  tab.key_up("space")
}

fn expect_stairs_to_clear(tab: BrowserTab, after: Duration, within: Duration) {
  wait(after)
  expect has_soup_on_stairs(tab)
  wait(within - after)
  expect not has_soup_on_stairs(tab)
}

test "it's off on a first visit, and seven ladlefuls take 7.4 seconds to clear" {
  tab = open_game()
  expect not is_on(tab)
  pour(tab, 7)
  expect_stairs_to_clear(tab, 7300ms, 7500ms)
  expect orders(tab) == bowls_after_seven
}

test "with it on, they take as long to froth and reach the same bowls, in a third of the time" {
  tab = open_fast_game()
  hold(tab, 1300ms)
  expect figures(tab) == ["29", "1 / par 4", "Dry"]
  expect_stairs_to_clear(tab, 2s, 3500ms)
  expect orders(tab) == bowls_after_seven
}

test "it costs no stars, and the last trickles run at no more than triple speed" {
  set_time_limit(2m)
  tab = open_fast_game()
  for size in [7, 6] {
    pour(tab, size)
    wait(4s)
  }

  pour(tab, 5)
  wait(2500ms)
  expect verdict_shown(tab) == []
  wait(1500ms)
  expect verdict_shown(tab) == ["A perfect supper!"]
  expect tab.texts(css(".totals .amount")).last() == "Still in the pot 18"
  expect first_two_nights(tab)[0] == "Monday, 3 stars"
}

test "it applies to a guest night that's opened by its address" {
  set_time_limit(2m)
  tab = open_fast_game()
  tab.visit("/?guest=42")
  tab.set_frame_rate(20)
  for size in [13, 7, 7, 9, 3, 7, 7, 7, 7] {
    pour(tab, size)
    wait(4500ms)
  }

  expect verdict_shown(tab) == ["A perfect supper!"]
  expect tab.texts(css(".totals .amount")).last() == "Still in the pot 11"
  expect tab.texts(css(".picker .sr-only")) == ["Guest night 42, 3 stars"]
}

test "F applies to the soup that's on the stairs, and doesn't end a hold" {
  tab = open_game()
  pour(tab, 7)
  wait(1s)
  tab.press("f")
  expect_stairs_to_clear(tab, 2s, 3200ms)
  expect orders(tab) == bowls_after_seven

  tab.key_down("space")
  wait(500ms)
  tab.press("f")
  wait(600ms)
  tab.key_up("space")
  expect figures(tab) == ["23", "2 / par 4", "Dry"] and not is_on(tab)
}

test "what was saved before there was a switch is kept, and the switch outlasts a reload" {
  tab = open_game()
  tab.store(:local, "record", `{"best":{"monday":3}}`)
  tab.store(:local, "settings", `{"has_sound":false,"is_slow":true}`)
  tab.reload()
  expect first_two_nights(tab)[0] == "Monday, 3 stars"
  expect (is_on(tab, setting: "Sound"), is_on(tab, setting: "Slow motion")) == (false, true)
  expect not is_on(tab)

  tab.click("Fast soup")
  choose_guests(tab)
  tab.reload()
  expect is_on(tab) and not is_on(tab, setting: "Sound")
  tab.key_down("space")
  wait(2600ms)
  expect tab.is_visible("Let go to pour 7")
}

test "an F in the number's field leaves it off" {
  tab = open_game(address: "/?guest=1")
  tab.press_in(number_field, "f")
  expect not is_on(tab)
}

test "recipes with chases still earn three stars, with half a second's pause in each" {
  set_time_limit(5m)
  tab = open_fast_game(address: each("/", "/?guest=10"))
  if tab.address() == "/" { choose(tab, :sunday) }
  tab.click("Show the recipe")
  expect tab.has_text(css(".recipe"), "chased by")
  follow_recipe(tab, pause: 500ms)
  let_stairs_clear(tab)
  expect verdict_shown(tab) == ["A perfect supper!"]
}

// Two players, of whom just the second has fast soup.
fn open_pair() -> [BrowserTab; 2] {
  fast = open_tab("/", browser: "fast")
  fast.set_frame_rate(20)
  fast.press("f")
  [open_game(), fast]
}

// How long each has to wait from now for the stairs to clear, to a tenth of a second.
fn waits(both: [BrowserTab; 2]) -> [Duration; 2] {
  var waited = [0s, 0s]
  while both.any(tab => has_soup_on_stairs(tab)) {
    for i, tab in both {
      if has_soup_on_stairs(tab) { waited[i] += 100ms }
    }

    wait(100ms)
  }

  waited
}

fn is_about_a_third(waited: [Duration; 2]) -> Bool {
  waited[0] / 3 - 1s <= waited[1] <= waited[0] / 3 + 1s
}

// These end at the cat, at the toad, in the library and in the moat.
test "a lone pour ends in the same places with it on or off, after a third of the wait" {
  set_time_limit(5m)
  both = open_pair()
  for size in [1, 5, 12, 14] {
    for tab in both { tab.key_down("space") }
    wait(time_for(size))
    for tab in both {
      tab.key_up("space")
      tab.set_frame_rate(10)
    }

    waited = waits(both)
    for tab in both { tab.set_frame_rate(20) }
    expect (size, waited, is_about_a_third(waited)) == (size, waited, true)
    expect (orders(both[1]), figures(both[1])) == (orders(both[0]), figures(both[0]))
  }
}

test "the lid rattles and stays off for as long as ever, and the wait is still about a third" {
  set_time_limit(2m)
  both = open_pair()
  for tab in both { tab.key_down("space") }
  wait(time_for(5))
  for tab in both {
    tab.key_up("space")
    tab.key_down("space")
  }

  // The lid starts to rattle after 2.2 seconds, blows off after 3.4, and is back after 4.8.
  for (time, shown) in [
    (2300ms, "It’s rattling! Pour 12"),
    (1s, "It’s rattling! Pour 14"),
    (200ms, "The lid blew off!"),
    (1200ms, "The lid blew off!"),
    (200ms, "Hold the lid"),
  ] {
    wait(time)
    for tab in both { expect tab.texts(css("#hold")) == [shown] }
  }

  // The wait began when the lid blew off, 1.5 seconds ago.
  waited = waits(both)
  expect waited[0] > 2s and is_about_a_third([waited[0] + 1500ms, waited[1] + 1500ms])
}

test "slow motion still slows the soup while the lid is held" {
  tab = open_fast_game()
  tab.press("s")
  hold(tab, 2 * time_for(10))

  // Ten ladlefuls take 2.1 seconds to reach the cat, at the usual speed.
  tab.key_down("space")
  wait(4s)
  expect orders(tab)[0] == "Cat 0/5"
  wait(400ms)
  expect orders(tab)[0] == "Cat 2/5"
}

test "a fast surge is drawn where it has got to" {
  tab = open_fast_game()
  pour(tab, 10)

  // Of the 105 ticks to the cat's edge, 30 take 0.6 seconds and the rest take 0.5.
  on_landing = at(490.0, 463.0)
  wait(900ms)
  expect not is_soup(color_in_picture(tab, on_landing))
  wait(200ms)
  expect is_soup(color_in_picture(tab, on_landing))
}

test "clicking the switch doesn't end a hold by either key" {
  key = each("space", "enter")
  tab = open_game()
  tab.focus(css("#hold"))
  tab.key_down(key)
  wait(500ms)
  tab.click("Fast soup")
  wait(600ms)
  tab.key_up(key)
  expect figures(tab) == ["30", "1 / par 4", "Dry"] and is_on(tab)
}

test "a second finger can switch it during a hold, and one finger switches it just once" {
  tab = open_game()
  tab.resize(360, 553)
  tab.finger_down(css("#hold"), 20.0, 20.0)
  wait(500ms)
  tab.finger_down("Fast soup", 10.0, 10.0, finger: 2)
  tab.finger_up(finger: 2)
  wait(600ms)
  tab.finger_up()
  expect figures(tab) == ["30", "1 / par 4", "Dry"] and is_on(tab)
  tab.tap("Fast soup")
  expect not is_on(tab)
}

test "F works while the help is open, and at the verdict" {
  set_time_limit(2m)
  tab = open_game()
  tab.press("?")
  tab.press("f")
  tab.click("Back to the soup")
  expect is_on(tab)
  empty_the_pot(tab)
  wait(4s)
  tab.press("f")
  expect verdict_shown(tab).size == 1 and not is_on(tab)
}
