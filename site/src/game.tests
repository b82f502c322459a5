import random
import test_tabs { BrowserTab, css, open_tab, wait }
import ./rules/weekdays { Day }
import ./player {
  choose, figures, first_two_nights, guests_stars, lit_stars, open_game, serve, serve_until_soon,
  tab_of, time_for, week_of_stars,
}

with test_tabs

test "a win is kept if the next night is picked before the stairs clear" {
  set_time_limit(2m)
  tab = open_game()
  serve_until_soon(tab, [7, 7, 4])
  expect tab.is_visible("That’s enough for everyone.")
  choose(tab, :tuesday)
  expect figures(tab) == ["54", "0 / par 5", "Dry"]
  expect first_two_nights(tab) == ["Monday, 3 stars", "Tuesday, 0 stars"]
  tab.reload()
  expect first_two_nights(tab) == ["Monday, 3 stars", "Tuesday, 0 stars"]
}

test "starting over keeps a win too, and par still counts" {
  set_time_limit(2m)
  tab = open_game()
  serve_until_soon(tab, [7, 7, 2, 1, 1])
  tab.press("r")
  expect figures(tab) == ["36", "0 / par 4", "Dry"]
  expect first_two_nights(tab) == ["Monday, 2 stars", "Tuesday, 0 stars"]
}

test "leaving doesn't save the library from soup that's bound for it" {
  set_time_limit(2m)
  tab = open_game()
  serve_until_soon(tab, [3, 7, 6, 12])
  expect figures(tab) == ["8", "4 / par 4", "Dry"]
  choose(tab, :tuesday)
  expect first_two_nights(tab) == ["Monday, 1 star", "Tuesday, 0 stars"]
}

test "leaving calls off a hold, which pours nothing and doesn't count against par" {
  set_time_limit(2m)
  tab = open_game()
  serve_until_soon(tab, [7, 7, 2, 2])
  tab.key_down("space")
  wait(time_for(2))
  expect tab.is_visible("Let go to pour 2")
  tab.press("r")
  expect first_two_nights(tab) == ["Monday, 3 stars", "Tuesday, 0 stars"]
  tab.key_up("space")
  expect figures(tab) == ["36", "0 / par 4", "Dry"]
}

test "leaving earns nothing if a bowl would be left short" {
  set_time_limit(2m)
  tab = open_game()
  serve_until_soon(tab, [7, 7, 1])
  choose(tab, :tuesday)
  expect first_two_nights(tab) == ["Monday, 0 stars", "Tuesday, 0 stars"]
  expect tab.stored(:local, "record") is none
}

test "leaving a worse supper doesn't lower the night's best" {
  set_time_limit(2m)
  tab = open_game()
  serve(tab, [7, 7, 4])
  tab.click("Cook it again")
  serve_until_soon(tab, [3, 7, 6, 12])
  choose(tab, :tuesday)
  expect first_two_nights(tab) == ["Monday, 3 stars", "Tuesday, 0 stars"]
}

test "reloading before the stairs clear earns nothing" {
  set_time_limit(2m)
  tab = open_game()
  serve_until_soon(tab, [7, 7, 4])
  expect tab.is_visible("That’s enough for everyone.")
  tab.reload()
  expect first_two_nights(tab) == ["Monday, 0 stars", "Tuesday, 0 stars"]
}

type Way = click_a_night | arrow_key | r_key | start_over_button

fn leave(tab: BrowserTab, way: Way) {
  match way {
    :click_a_night => choose(tab, :sunday)
    :arrow_key => tab.press_in(css("[role=tab][aria-selected=true]"), "left")
    :r_key => tab.press("r")
    :start_over_button => tab.click("Start over")
  }
}

fn all_stars(tab: BrowserTab) -> List<Text> { week_of_stars(tab) + [guests_stars(tab)] }

// Two players pour the same sizes with no pauses. Then one leaves, at a moment that's drawn, and
// the other waits. That's done once with the lid at rest, and once during a hold.
fn expect_leaving_is_like_waiting(night: Day, sizes: [Int], stars: Int, ways: [Way; 2]) {
  (leaver, stayer) = (open_tab("/"), open_tab("/", browser: "stayer"))
  both = [leaver, stayer]
  var rng = random.new(u64(stars))
  for (way, is_holding) in [(ways[0], false), (ways[1], true)] {
    for tab in both {
      tab.set_frame_rate(10)
      tab.store(:local, "record", `{"best":{"sunday":1}}`)
      tab.reload()
      choose(tab, night)
    }

    for size in sizes {
      for tab in both { tab.key_down("space") }
      wait(time_for(size))
      for tab in both { tab.key_up("space") }
    }

    wait(100ms * rng.below(20))
    if is_holding {
      for tab in both { tab.key_down("space") }
      wait(100ms * rng.below(20))
    }

    expect figures(leaver) == figures(stayer)
    leave(leaver, way)
    at_once = all_stars(leaver)
    if is_holding {
      // Opening the help calls off a hold.
      stayer.press("?")
      for tab in both { tab.key_up("space") }
    }

    // The leaver has nothing to watch, and frames are what make this slow.
    leaver.set_frame_rate(1)
    wait(8s)
    expect lit_stars(stayer, tab_of(night)) == "★".repeat(stars)
    expect (way, at_once) == (way, all_stars(stayer))
    expect (way, all_stars(leaver)) == (way, at_once)
  }
}

test "leaving a perfect supper gives every night the stars that waiting would" {
  set_time_limit(5m)
  expect_leaving_is_like_waiting(:monday, [7, 7, 4], 3, [:click_a_night, :arrow_key])
}

test "leaving a supper that's over par gives every night the stars that waiting would" {
  set_time_limit(5m)
  expect_leaving_is_like_waiting(:thursday, [10, 4, 10, 4, 4, 1], 2, [:arrow_key, :r_key])
}

test "leaving a supper with a wet library gives every night the stars that waiting would" {
  set_time_limit(5m)
  expect_leaving_is_like_waiting(:monday, [12, 7, 7, 4], 1, [:r_key, :start_over_button])
}

test "leaving a supper that's far from won gives every night the stars that waiting would" {
  set_time_limit(5m)
  expect_leaving_is_like_waiting(:thursday, [10], 0, [:start_over_button, :click_a_night])
}
