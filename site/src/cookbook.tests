import test_tabs { BrowserTab, css, wait }
import ./player {
  choose, figures, follow_recipe, guests_stars, let_stairs_clear, marks, open_game, orders, pour,
  recipe_steps, serve, time_for, verdict_shown, week_of_stars, whole_pot,
}

with test_tabs

fn guidance_shown(tab: BrowserTab) -> List<Text> { tab.texts(css(".recipe p")) }

test "the recipe's marks follow the pours, go at a wrong one, and return on starting over" {
  tab = open_game()
  expect (recipe_steps(tab), marks(tab)) == ([], [])
  tab.click("Show the recipe")
  expect recipe_steps(tab) == ["Pour 7", "Pour 6", "Pour 5"]
  expect marks(tab) == ["7 next"]
  pour(tab, 7)
  expect marks(tab) == ["6 wait"]
  expect tab.texts(css(".recipe [aria-current]")) == ["Pour 6"]
  expect guidance_shown(tab) == ["Let the stairs clear before each step."]

  pour(tab, 5)
  expect (marks(tab), guidance_shown(tab)) == ([], ["Start over to follow the recipe."])
  tab.press("r")
  expect (recipe_steps(tab).size, marks(tab)) == (3, ["7 next"])

  choose(tab, :tuesday)
  expect (recipe_steps(tab), marks(tab)) == ([], [])
  choose(tab, :monday)
  expect (recipe_steps(tab), marks(tab)) == ([], [])
}

test "asking in the middle of a supper leaves it alone, and hiding the recipe hides its marks" {
  tab = open_game()
  pour(tab, 7)
  tab.click("Show the recipe")
  expect (figures(tab), marks(tab)) == (["29", "1 / par 4", "Dry"], ["6 wait"])
  expect tab.name_of(css(".gauge .marked")).starts_with("Pour 6 (wait for the stairs to clear): ")
  let_stairs_clear(tab)
  expect tab.name_of(css(".gauge .marked")).starts_with("Pour 6 (next in the recipe): Cat 2")
  tab.click("Hide the recipe")
  expect (recipe_steps(tab), marks(tab)) == ([], [])
}

test "both sizes of a chase are marked in order, and a blown lid isn't taken for its second" {
  tab = open_game()
  choose(tab, :thursday)
  tab.click("Show the recipe")
  expect recipe_steps(tab) == ["Pour 9", "3 chased by 10", "3 chased by 10"]
  pour(tab, 9)
  expect marks(tab) == ["3 wait", "10 2nd"]
  pour(tab, 3)
  expect marks(tab) == ["10 2nd"]

  tab.key_down("space")
  wait(3s)
  expect tab.is_visible("The lid blew off!")
  expect (marks(tab), guidance_shown(tab)) == ([], ["Start over to follow the recipe."])
}

test "the recipe can be asked for at the verdict, and is still shown for the next try" {
  set_time_limit(2m)
  tab = open_game()
  serve(tab, whole_pot)
  tab.click("Show the recipe")
  expect guidance_shown(tab) == ["Start over to follow the recipe."]
  tab.click("Cook it again")
  follow_recipe(tab)
  expect (marks(tab), guidance_shown(tab)) == ([], ["That’s every step."])
  let_stairs_clear(tab)
  expect week_of_stars(tab)[0] == "Monday, 3 stars"
}

test "Sunday's recipe earns three stars on the page, with half a second's pause in each chase" {
  set_time_limit(5m)
  tab = open_game()
  choose(tab, :sunday)
  tab.click("Show the recipe")
  follow_recipe(tab, pause: 500ms)
  let_stairs_clear(tab)
  expect verdict_shown(tab) == ["A perfect supper!"]
  expect tab.texts(css(".pours td:nth-child(2)"))
    == ["11", "9", "8", "6", "3", "12", "8", "3", "12"]
}

test "a mark leaves a red column's warning in view" {
  set_time_limit(2m)
  tab = open_game(address: "/?guest=10")
  tab.resize(360, 553)
  tab.click("Show the recipe")
  serve(tab, [11, 8, 8, 8])

  // Twelve would wet the library by itself, and is safe only as a chaser.
  expect marks(tab) == ["4 1st", "12 2nd"]
  expect tab.texts(css(".marked.unsafe .size")) == ["12"]
  expect tab.name_of(css(".marked.unsafe")).ends_with("It could wet the library!")
  sign = tab.bounding_box(css(".marked.unsafe svg"))
  expect sign.y + sign.height < tab.bounding_box(css(".marked.unsafe .size")).y
  expect tab.bounding_box(css(".marked.unsafe .tag")).y > sign.y + sign.height
}

const too_soon = "A step came too soon, so the recipe may not win."

fn says_too_soon(tab: BrowserTab) -> Bool { tab.has_text(css(".recipe"), too_soon) }

test "the next size says to wait until the stairs clear, and a player who does so wins" {
  set_time_limit(3m)
  tab = open_game(address: "/?guest=1")
  tab.click("Show the recipe")
  expect marks(tab) == ["5 next"]
  pour(tab, 5)
  wait(1s)
  expect marks(tab) == ["3 wait"]
  wait(6.7s)
  expect marks(tab) == ["3 wait"]
  wait(400ms)
  for size in [3, 7, 10] {
    expect marks(tab) == ["{size} next"]
    pour(tab, size)
    expect not says_too_soon(tab)
    let_stairs_clear(tab)
  }

  expect guests_stars(tab) == "Guests, 3 stars" and not says_too_soon(tab)
  expect tab.texts(css(".totals li")) == ["Bowls 25", "Still in the pot 9"]
}

test "the recipe says that a step came too soon, even if it was hidden, until the supper is left" {
  set_time_limit(2m)
  tab = open_game(address: "/?guest=1")
  pour(tab, 5)
  wait(1s)
  pour(tab, 3)
  tab.click("Show the recipe")
  expect (says_too_soon(tab), marks(tab)) == (true, ["7 wait"])
  for size in [7, 10] {
    wait(1s)
    pour(tab, size)
  }

  let_stairs_clear(tab)
  expect orders(tab).has("Owl 3/4") and orders(tab).has("Mouse 3/5")
  expect guidance_shown(tab) == ["{too_soon} That’s every step."]
  tab.press("r")
  expect (says_too_soon(tab), marks(tab)) == (false, ["5 next"])
}

test "pouring early costs no stars in itself" {
  set_time_limit(2m)
  tab = open_game()
  tab.click("Show the recipe")
  for size in [7, 6, 5] {
    pour(tab, size)
    wait(1s)
  }

  let_stairs_clear(tab)
  expect week_of_stars(tab)[0] == "Monday, 3 stars" and says_too_soon(tab)
}

test "a chase's first size waits for the stairs, and its second doesn't" {
  set_time_limit(2m)
  tab = open_game()
  choose(tab, :thursday)
  tab.click("Show the recipe")
  pour(tab, 9)
  expect marks(tab) == ["3 wait", "10 2nd"]
  let_stairs_clear(tab)
  expect marks(tab) == ["3 1st", "10 2nd"]
  pour(tab, 3)
  expect marks(tab) == ["10 2nd"]
  pour(tab, 10)
  expect (says_too_soon(tab), marks(tab)) == (false, ["3 wait", "10 2nd"])
}

test "the mark changes during a hold, and a pour that's let go after that isn't too soon" {
  set_time_limit(2m)
  tab = open_game(address: "/?guest=1")
  tab.click("Show the recipe")
  pour(tab, 5)
  wait(7.6s)
  tab.key_down("space")
  expect marks(tab) == ["3 wait"]
  wait(time_for(3))
  expect marks(tab) == ["3 next"] and tab.is_visible("Let go to pour 3")
  tab.key_up("space")
  expect (says_too_soon(tab), marks(tab)) == (false, ["7 wait"])
}

test "the warning outlasts a hold that's called off, and goes with the marks when the lid blows" {
  set_time_limit(2m)
  tab = open_game()
  tab.click("Show the recipe")
  pour(tab, 7)
  wait(1s)
  pour(tab, 6)
  expect (says_too_soon(tab), marks(tab)) == (true, ["5 wait"])

  wait(1s)
  tab.key_down("space")
  expect tab.is_visible("Let go to pour 1")
  tab.press("?")
  tab.key_up("space")
  tab.press("escape")
  expect (says_too_soon(tab), marks(tab), figures(tab)[0]) == (true, ["5 wait"], "23")

  tab.key_down("space")
  wait(3500ms)
  expect tab.is_visible("The lid blew off!")
  expect (figures(tab)[0], marks(tab)) == ("9", [])
  expect guidance_shown(tab) == ["Start over to follow the recipe."]
}

test "a chase that begins too soon is still marked, and hiding the recipe keeps the warning" {
  set_time_limit(2m)
  tab = open_game()
  choose(tab, :thursday)
  tab.click("Show the recipe")
  pour(tab, 9)
  wait(1s)
  pour(tab, 3)
  expect (says_too_soon(tab), marks(tab)) == (true, ["10 2nd"])
  pour(tab, 10)
  expect marks(tab) == ["3 wait", "10 2nd"]
  tab.click("Hide the recipe")
  tab.click("Show the recipe")
  expect says_too_soon(tab)
  tab.reload()
  expect (recipe_steps(tab), marks(tab)) == ([], [])
}
