import test_tabs { css, wait }
import ./player {
  choose, choose_guests, figures, follow_recipe, guests_stars, guests_tab, let_stairs_clear,
  lit_stars, open_game, orders, pour, recipe_steps, serve, time_for, title, week_of_stars,
}

with test_tabs

test "each night has its own pot, lid and lodgers" {
  tab = open_game()
  pour(tab, 3)
  choose(tab, :thursday)
  expect tab.texts(css(".story h2")) == ["A borrowed lid"]
  expect figures(tab) == ["56", "0 / par 5", "Dry"]
  expect tab.count(css(".gauge li")) == 10
  wait(8s)
  expect orders(tab) == [
    "Cat 0/6", "Owl 0/1", "Mouse 0/1", "Ghost 0/4", "Dragon 0/10", "Hedgehog 0/1", "Skeleton 0/4",
  ]
}

test "Thursday's advice feeds the dragon, even with half a second's delay" {
  tab = open_game()
  choose(tab, :thursday)
  pour(tab, 4)
  wait(500ms)
  pour(tab, 10)
  wait(6s)
  expect orders(tab).has("Dragon 10/10")
}

test "choosing the night that's being played doesn't start it over" {
  tab = open_game()
  pour(tab, 3)
  choose(tab, :monday)
  expect figures(tab) == ["33", "1 / par 4", "Dry"]
}

test "starting over in the middle of a hold pours nothing, and Space then holds the lid again" {
  tab = open_game()
  pour(tab, 2)
  tab.key_down("space")
  wait(time_for(5))
  tab.click("Start over")
  tab.key_up("space")
  expect figures(tab) == ["36", "0 / par 4", "Dry"]

  // The button still has the focus, and Space mustn't press it.
  pour(tab, 3)
  expect figures(tab) == ["33", "1 / par 4", "Dry"]
}

test "Guests opens guest night 1, with its recipe hidden, and its verdict offers the next" {
  set_time_limit(2m)
  tab = open_game()
  choose_guests(tab)
  expect (title(tab), recipe_steps(tab)) == ("Guest night 1, 0 stars", [])
  expect figures(tab) == ["34", "0 / par 5", "Dry"]
  expect orders(tab)
    == ["Cat 0/3", "Owl 0/4", "Bat 0/8", "Mouse 0/5", "Ghost 0/2", "Hedgehog 0/1", "Skeleton 0/2"]
  expect tab.texts(css(".story p"))
    == ["The bowls want 25 ladlefuls in all. Nobody is hungrier than the bat, who wants 8."]

  tab.click("Show the recipe")
  follow_recipe(tab)
  let_stairs_clear(tab)
  expect week_of_stars(tab).last() == "Sunday, 0 stars" and guests_stars(tab) == "Guests, 3 stars"
  tab.click("On to guest night 2")
  expect (title(tab), recipe_steps(tab)) == ("Guest night 2, 0 stars", [])
}

test "Guests and Sunday's verdict both lead to the lowest number with under two stars" {
  set_time_limit(2m)
  tab = open_game()
  tab.store(:local, "record", `{"best":{"guest 1":2,"guest 2":3,"guest 3":1,"guest 999":3}}`)
  expect lit_stars(tab, guests_tab) == "★ 9"
  choose_guests(tab)
  expect title(tab) == "Guest night 3, 1 star"

  // Like any other tab, it leaves the supper alone if it's already selected.
  pour(tab, 3)
  tab.store(:local, "record", `{"best":{"guest 1":2,"guest 2":3,"guest 3":2}}`)
  choose_guests(tab)
  expect title(tab) == "Guest night 3, 2 stars" and figures(tab)[1].starts_with("1 / ")

  choose(tab, :sunday)
  for _ in 0..7 { pour(tab, 12) }
  serve(tab, [6])
  tab.click("On to guest night 4")
  expect title(tab) == "Guest night 4, 0 stars"
}
