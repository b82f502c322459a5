import test_tabs { BrowserTab, wait }
import ./player { choose, figures, first_two_nights, open_game, pour, serve, time_for }

with test_tabs

// Lets the stairs clear between pours, but waits only half a second after the last.
fn serve_until_soon(tab: BrowserTab, sizes: [Int]) {
  serve(tab, sizes[..sizes.size - 1])
  pour(tab, sizes[sizes.size - 1])
  wait(500ms)
}

test "a win is kept if the next night is picked before the stairs clear" {
  set_time_limit(2m)
  tab = open_game()
  serve_until_soon(tab, [7, 7, 4])
  expect tab.is_visible("That’s enough for everyone.")
  choose(tab, :tuesday)
  expect figures(tab) == ["54", "0 / par 5", "Dry"]
  expect first_two_nights(tab) == ["Monday, 3 stars", "Tuesday, 0 stars"]
  tab.reload()
  expect first_two_nights(tab) == ["Monday, 3 stars", "Tuesday, 0 stars"]
}

test "starting over keeps a win too, and par still counts" {
  set_time_limit(2m)
  tab = open_game()
  serve_until_soon(tab, [7, 7, 2, 1, 1])
  tab.press("r")
  expect figures(tab) == ["36", "0 / par 4", "Dry"]
  expect first_two_nights(tab) == ["Monday, 2 stars", "Tuesday, 0 stars"]
}

test "leaving doesn't save the library from soup that's bound for it" {
  set_time_limit(2m)
  tab = open_game()
  serve_until_soon(tab, [3, 7, 6, 12])
  expect figures(tab) == ["8", "4 / par 4", "Dry"]
  choose(tab, :tuesday)
  expect first_two_nights(tab) == ["Monday, 1 star", "Tuesday, 0 stars"]
}

test "leaving calls off a hold, which pours nothing and doesn't count against par" {
  set_time_limit(2m)
  tab = open_game()
  serve_until_soon(tab, [7, 7, 2, 2])
  tab.key_down("space")
  wait(time_for(2))
  expect tab.is_visible("Let go to pour 2")
  tab.press("r")
  expect first_two_nights(tab) == ["Monday, 3 stars", "Tuesday, 0 stars"]
  tab.key_up("space")
  expect figures(tab) == ["36", "0 / par 4", "Dry"]
}

test "leaving earns nothing if a bowl would be left short" {
  set_time_limit(2m)
  tab = open_game()
  serve_until_soon(tab, [7, 7, 1])
  choose(tab, :tuesday)
  expect first_two_nights(tab) == ["Monday, 0 stars", "Tuesday, 0 stars"]
  expect tab.stored(:local, "record") is none
}

test "leaving a worse supper doesn't lower the night's best" {
  set_time_limit(2m)
  tab = open_game()
  serve(tab, [7, 7, 4])
  tab.click("Cook it again")
  serve_until_soon(tab, [3, 7, 6, 12])
  choose(tab, :tuesday)
  expect first_two_nights(tab) == ["Monday, 3 stars", "Tuesday, 0 stars"]
}

test "reloading before the stairs clear earns nothing" {
  set_time_limit(2m)
  tab = open_game()
  serve_until_soon(tab, [7, 7, 4])
  expect tab.is_visible("That’s enough for everyone.")
  tab.reload()
  expect first_two_nights(tab) == ["Monday, 0 stars", "Tuesday, 0 stars"]
}
