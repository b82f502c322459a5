import test_tabs { becomes_true, css, wait }
import ./player {
  choose, choose_guests, figures, first_two_nights, follow_recipe, guests_stars, let_stairs_clear,
  lit_stars, open_game, pour, serve, tab_of, title, verdict_shown, week_of_stars, whole_pot,
}

with test_tabs

test "the best result is kept, and the next visit opens on the next night" {
  set_time_limit(2m)
  tab = open_game()
  serve(tab, [7, 7, 4])
  expect first_two_nights(tab) == ["Monday, 3 stars", "Tuesday, 0 stars"]
  expect lit_stars(tab, tab_of(:monday)) == "★★★"

  tab.reload()
  expect tab.texts(css(".story h2")) == ["Mind the gap"]
  choose(tab, :monday)
  serve(tab, whole_pot)
  expect tab.is_visible("The pot ran dry, and someone’s still hungry")
  expect first_two_nights(tab) == ["Monday, 3 stars", "Tuesday, 0 stars"]
}

test "stars from another tab show up, and a damaged record counts as none" {
  tab = open_game()
  tab.store(:local, "record", `{"best":{"tuesday":1}}`)
  expect first_two_nights(tab) == ["Monday, 0 stars", "Tuesday, 1 star"]
  tab.store(:local, "record", `{"best":{"tuesday":7}}`)
  tab.reload()
  expect first_two_nights(tab) == ["Monday, 0 stars", "Tuesday, 0 stars"]
}

test "the stars that were earned are saved, under the night that earned them" {
  set_time_limit(2m)
  tab = open_game()
  choose(tab, :tuesday)
  serve(tab, [1, 1, 10, 10, 8, 6])
  expect verdict_shown(tab) == ["Supper is served!"]
  tab.reload()
  expect first_two_nights(tab) == ["Monday, 0 stars", "Tuesday, 2 stars"]
}

test "nothing is saved until the stairs clear, since soup that's on them can still wet the library" {
  set_time_limit(2m)
  tab = open_game()
  serve(tab, [7, 7])
  pour(tab, 4)
  wait(2700ms)
  pour(tab, 12)
  expect becomes_true(10s, () => tab.is_visible("Every bowl is full"))
  expect figures(tab) == ["6", "4 / par 4", "Dry"]
  expect first_two_nights(tab) == ["Monday, 0 stars", "Tuesday, 0 stars"]
  wait(6s)
  expect first_two_nights(tab) == ["Monday, 1 star", "Tuesday, 0 stars"]
}

test "stars that were saved before there were guests are kept, beside the guests' own" {
  set_time_limit(2m)
  tab = open_game()
  tab.store(:local, "record", `{"best":{"monday":3,"tuesday":2}}`)
  tab.reload()
  expect title(tab) == "The dragon wakes"
  before = week_of_stars(tab)
  expect before[..3] == ["Monday, 3 stars", "Tuesday, 2 stars", "Wednesday, 0 stars"]
  expect guests_stars(tab) == "Guests, 0 stars"

  choose_guests(tab)
  tab.click("Show the recipe")
  follow_recipe(tab)
  let_stairs_clear(tab)
  tab.reload()
  expect (week_of_stars(tab), guests_stars(tab)) == (before, "Guests, 3 stars")
}

test "the page opens on the first night with under two stars, or else under three, or Monday" {
  tab = open_game()
  for (thursday, saturday, opened) in [(2, 1, "Saturday"), (2, 2, "Thursday"), (3, 3, "Monday")] {
    perfect = `"monday":3,"tuesday":3,"wednesday":3,"friday":3,"sunday":3`
    best = "{perfect},\"thursday\":{thursday},\"saturday\":{saturday}"
    tab.store(:local, "record", "\{\"best\":\{{best}}}")
    tab.reload()
    expect tab.name_of(css("[role=tab][aria-selected=true]")).starts_with(opened)
  }
}
