import test_tabs { BrowserTab, css }
import ./player { choose, open_game, serve }

with test_tabs

fn first_two_nights(tab: BrowserTab) -> List<Text> { tab.texts(css(".week .sr-only"))[..2] }

test "the best result is kept, and the next visit opens on the next night" {
  set_time_limit(2m)
  tab = open_game()
  serve(tab, [7, 7, 4])
  expect first_two_nights(tab) == ["Monday, 3 stars", "Tuesday, 0 stars"]
  expect tab.texts(css(".week .stars b"))[0] == "★★★"

  tab.reload()
  expect tab.texts(css(".story h2")) == ["Mind the gap"]
  choose(tab, :monday)
  serve(tab, [14, 14, 8])
  expect tab.is_visible("The pot ran dry, and someone’s still hungry")
  expect first_two_nights(tab) == ["Monday, 3 stars", "Tuesday, 0 stars"]
}

test "stars from another tab show up, and a damaged record counts as none" {
  tab = open_game()
  tab.store(:local, "record", `{"best":{"tuesday":1}}`)
  expect first_two_nights(tab) == ["Monday, 0 stars", "Tuesday, 1 star"]
  tab.store(:local, "record", `{"best":{"tuesday":7}}`)
  tab.reload()
  expect first_two_nights(tab) == ["Monday, 0 stars", "Tuesday, 0 stars"]
}
