import test_tabs { BrowserTab, css, wait }
import ./player {
  count_color, empty_the_pot, figures, follow_recipe, let_stairs_clear, open_game, pour,
  recipe_steps, serve, serve_until_soon, verdict_shown, whole_pot,
}

with test_tabs

test "a supper within par gets three stars, an account of its soup and a way on" {
  set_time_limit(2m)
  tab = open_game()
  serve(tab, [7, 9, 7, 1])
  expect verdict_shown(tab) == ["A perfect supper!"]
  expect tab.is_focused(css("#verdict"))
  expect tab.count(css(".earned .lit")) == 3
  expect tab.is_visible("Where all 36 ladlefuls went")
  expect tab.texts(css(".totals .amount")) == ["Bowls 18", "Moat 6", "Still in the pot 12"]
  expect tab.count(css(".ladlefuls i")) == 36

  tab.click("On to Tuesday")
  expect figures(tab) == ["54", "0 / par 5", "Dry"]
}

test "a supper over par gets two stars" {
  set_time_limit(2m)
  tab = open_game()
  serve(tab, [7, 7, 1, 1, 1, 1])
  expect verdict_shown(tab) == ["Supper is served!"]
  expect tab.count(css(".earned .lit")) == 2
}

test "a lid that blows off takes a supper over par" {
  set_time_limit(2m)
  tab = open_game()
  tab.key_down("space")
  wait(6s)
  tab.key_up("space")
  serve(tab, [1, 7, 7, 4])
  expect tab.texts(css(".earned li"))
    == ["Earned: Every bowl full", "Earned: and the library dry", "Missed: in 4 pours or fewer"]
  expect tab.texts(css(".pours td:nth-child(2)")) == ["14", "1", "7", "7", "4"]
  expect tab.texts(css(".pours .amount"))[0] == "Rafters 14"
}

test "a wet library leaves one star, and the table has every pour" {
  set_time_limit(2m)
  tab = open_game()
  serve(tab, [12, 7, 7, 4])
  expect verdict_shown(tab) == ["Everyone’s fed, but the books are soaked"]
  expect tab.count(css(".earned .lit")) == 1
  expect tab.texts(css(".totals .amount"))
    == ["Bowls 18", "Library 5", "Moat 7", "Still in the pot 6"]
  expect tab.texts(css(".pours td:nth-child(2)")) == ["12", "7", "7", "4"]
  expect tab.texts(css(".pours .amount")) == [
    "Cat 2", "Library 5", "Moat 5",
    "Cat 2", "Owl 1", "Mouse 1", "Toad 3",
    "Cat 1", "Owl 1", "Mouse 1", "Toad 2", "Moat 2",
    "Owl 1", "Mouse 1", "Toad 2",
  ]
}

fn account_of(tab: BrowserTab, number: Int) -> List<Text> {
  tab.texts(css(".pours tr:has([aria-label='Follow pour {number}']) .amount"))
}

test "guest night 500's recipe earns three stars, and the account has each pour of its chase" {
  set_time_limit(5m)
  tab = open_game(address: "/?guest=500")
  expect figures(tab) == ["52", "0 / par 8", "Dry"]
  expect (tab.count(css(".gauge li")), tab.texts(css(".gauge .unsafe"))) == (13, ["13"])
  tab.click("Show the recipe")
  expect recipe_steps(tab) == ["Pour 8", "Pour 10", "Pour 4", "Pour 8", "3 chased by 12", "Pour 3"]

  follow_recipe(tab)
  let_stairs_clear(tab)
  expect tab.count(css(".earned .lit")) == 3
  expect tab.texts(css(".totals .amount")) == ["Bowls 46", "Moat 2", "Still in the pot 4"]
  expect account_of(tab, 1) == ["Cat 3", "Owl 1", "Mouse 1", "Toad 2", "Ghost 1"]
  expect account_of(tab, 5) == ["Dragon 3"]
}

test "a pot that's lost to the rafters ends the supper, and the held key presses nothing" {
  set_time_limit(2m)
  tab = open_game()
  serve(tab, [14, 14])
  tab.key_down("space")
  wait(6s)
  tab.key_repeat("space")
  tab.key_up("space")
  expect verdict_shown(tab) == ["The pot ran dry, and someone’s still hungry"]
  expect tab.count(css(".earned .lit")) == 0
  expect tab.texts(css(".totals .amount")) == ["Bowls 4", "Moat 24", "Rafters 8"]

  tab.click("Cook it again")
  pour(tab, 2)
  expect figures(tab) == ["34", "1 / par 4", "Dry"]
}

test "the tower counts every pour until one is picked, and then only that one" {
  set_time_limit(2m)
  tab = open_game()
  serve(tab, [12, 7, 7, 4])
  expect is_counted(tab, :bowl(:toad)) and is_counted(tab, :library(:hedgehog))
  tab.click("Follow pour 1")
  expect not is_counted(tab, :bowl(:toad)) and is_counted(tab, :library(:hedgehog))
  tab.click("Follow pour 2")
  expect is_counted(tab, :bowl(:toad)) and not is_counted(tab, :library(:hedgehog))
  tab.click("Follow pour 2")
  expect is_counted(tab, :library(:hedgehog))
}

fn is_counted(tab: BrowserTab, place: Place) -> Bool {
  wait(100ms)
  color = count_color(tab, place)
  "#{color.r.hex(2)}{color.g.hex(2)}{color.b.hex(2)}" == place_color(place)
}

test "a pour that was picked after one supper isn't still picked after the next" {
  set_time_limit(2m)
  tab = open_game()
  for picks_one in [true, false] {
    empty_the_pot(tab)
    wait(8s)
    expect tab.attribute("Follow pour 2", "aria-pressed") == "false"
    if picks_one { tab.click("Follow pour 2") }
    tab.click("Cook it again")
  }
}

test "a supper that ends while the help is open gives its verdict when the help closes" {
  set_time_limit(2m)
  tab = open_game()
  serve_until_soon(tab, [7, 7, 4])
  tab.click("How to play")
  wait(10s)
  tab.click("Back to the soup")
  expect tab.is_focused(css("#verdict", text: "A perfect supper!"))
}

type Closing = click | enter | space | escape | click_outside

// Opens the help by its button, or else by its key with the focus on another button, and returns
// the button that had the focus.
fn open_help(tab: BrowserTab, by_key: Bool) -> Str {
  if by_key { tab.press_in("Sound", "?") } else { tab.click("How to play") }
  if by_key { "Sound" } else { "How to play" }
}

fn close_help(tab: BrowserTab, closing: Closing) {
  expect tab.is_focused(css("dialog h2"))
  match closing {
    :click => tab.click("Back to the soup")
    :enter => tab.press_in("Back to the soup", "enter")
    :space => tab.press_in("Back to the soup", "space")
    :escape => tab.press("escape")
    :click_outside => {
      tab.point_at(css("dialog"), -20.0, 20.0)
      tab.pointer_down()
      tab.pointer_up()
    }
  }

  expect tab.count(css("dialog")) == 0
}

test "however the help is closed, the verdict gets the focus just if the supper ended behind it" {
  set_time_limit(5m)
  tab = open_game()
  tab.set_frame_rate(10)
  for i, closing in Closing.all {
    by_key = i % 2 == 1
    sizes: List<Int> = if i < 3 { [7, 7, 4] } else { whole_pot }
    for size in sizes { pour(tab, size) }

    // It's opened before the supper ends, as it ends, and afterwards.
    for ends_now in [false, true, false] {
      opener = open_help(tab, by_key)
      if ends_now {
        expect verdict_shown(tab) == []
        wait(8s)
      }

      close_help(tab, closing)
      wait(200ms)
      expect (closing, tab.is_focused(opener)) == (closing, not ends_now)
      if ends_now { expect tab.is_focused(css("#verdict")) }
    }

    tab.click("Cook it again")
  }
}
