import test_tabs { css, wait }
import ./art/layout { bowl_spot }
import ./art/point { at }
import ./player { color_in_picture, is_soup, open_game, orders, pour }

with test_tabs

test "the list has the lodgers who are awake, and counts what each has been served" {
  tab = open_game()
  expect orders(tab) == ["Cat 0/5", "Owl 0/3", "Mouse 0/3", "Toad 0/7"]
  pour(tab, 7)
  wait(9s)
  expect orders(tab) == ["Cat 2/5", "Owl 1/3", "Mouse 1/3", "Toad 3/7"]
  expect tab.count(css(".orders .full")) == 0

  pour(tab, 7)
  wait(9s)
  pour(tab, 1)
  wait(9s)
  expect tab.texts(css(".orders .full")) == ["Cat 5/5"]
}

test "a bowl in the picture fills from the bottom, in step with its count" {
  tab = open_game()
  low = bowl_spot(:cat) + at(0.0, 32.0)
  high = bowl_spot(:cat) + at(-33.0, 12.0)
  wait(100ms)
  expect not is_soup(color_in_picture(tab, low))

  pour(tab, 8)
  wait(3500ms)
  expect is_soup(color_in_picture(tab, low)) and not is_soup(color_in_picture(tab, high))

  pour(tab, 8)
  wait(3500ms)
  expect is_soup(color_in_picture(tab, high))
}
