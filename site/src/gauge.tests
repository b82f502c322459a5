import test_tabs { BrowserTab, css, role, wait }
import ./player { choose, figures, open_game, pour, time_for }

with test_tabs

fn column(tab: BrowserTab, size: Int) -> Text { tab.name_of(css(".gauge li:nth-child({size})")) }

test "each column says where a pour of its size would go, with a dot for each ladleful" {
  tab = open_game()
  expect tab.count(css(".gauge li")) == 14
  expect column(tab, 7) == "Pour 7: Cat 2, Owl 1, Mouse 1, Toad 3"
  expect column(tab, 12) == "Pour 12: Cat 2, Library 5, Moat 5. It could wet the library!"
  expect tab.count(css(".gauge li:nth-child(12) .dot")) == 12
  expect tab.count(css(".gauge li:nth-child(12) .spilled")) == 5
  expect tab.texts(css(".gauge .unsafe")) == ["11", "12", "13"]
  expect tab.texts(css(".gauge .rattles")) == ["12", "13", "14"]
}

test "the marker follows the froth, and goes when it's poured" {
  tab = open_game()
  tab.key_down("space")
  wait(time_for(3))
  expect tab.texts(css(".gauge [aria-current]")) == ["3"]
  expect tab.texts(css(".gauge .passed")) == ["1", "2"]
  tab.key_up("space")
  expect tab.count(css(".gauge [aria-current]")) == 0
}

test "the gauge allows for soup that's still on its way" {
  tab = open_game()
  pour(tab, 7)
  wait(9s)
  pour(tab, 7)
  expect column(tab, 4) == "Pour 4: Cat 1, Owl 1, Mouse 1, Toad 1"
  expect column(tab, 5) == "Pour 5: Cat 1, Owl 1, Mouse 1, Toad 1, Moat 1"
}

test "sizes that the pot can't supply are empty" {
  tab = open_game()
  pour(tab, 14)
  pour(tab, 14)
  expect column(tab, 9) == "Pour 9: not to be had"
  expect tab.count(css(".gauge li:nth-child(8) .dot")) == 8
}

test "with a trickle on the stairs, pressing the lid brings its overtaking into the gauge" {
  tab = open_game()
  choose(tab, :thursday)
  pour(tab, 4)
  expect tab.is_visible("If you wait for the stairs to clear")
  expect column(tab, 10) == "Pour 10: Cat 2, Ghost 2, Hedgehog 1, Skeleton 4, Moat 1"
  tab.key_down("space")
  expect tab.is_visible("Where each size of pour would go")
  expect column(tab, 10) == "Pour 10: Cat 2, Ghost 2, Dragon 6"
}

test "the gauge is for the night that's chosen" {
  tab = open_game()
  choose(tab, :wednesday)
  expect column(tab, 16) == "Pour 16: Cat 2, Ghost 2, Dragon 12"
  expect tab.count(css(".gauge .unsafe")) == 0
}

test "starting over between holds gives the gauge its empty bowls and full pot back" {
  tab = open_game()
  pour(tab, 14)
  pour(tab, 14)
  expect column(tab, 12) == "Pour 12: not to be had"
  tab.press("r")
  expect column(tab, 12) == "Pour 12: Cat 2, Library 5, Moat 5. It could wet the library!"
}

test "a column's tooltip leaves the big button clear, and a hold straight below it pours" {
  set_time_limit(2m)
  (width, height) = each((1280, 720), (1920, 970))
  tab = open_game()
  tab.resize(width, height)
  for (size, depth) in [(12, 20.0), (7, 5.0)] {
    target = css(".gauge li:nth-child({size})")
    tab.hover(target)
    wait(500ms)
    expect tab.texts(role(:tooltip)) == [column(tab, size)]
    (above, button) = (tab.bounding_box(target), tab.bounding_box(css("#hold")))
    expect not tab.bounding_box(role(:tooltip)).overlaps(button)

    tab.point_at(css("#hold"), above.x + above.width / 2.0 - button.x, depth)
    tab.pointer_down()
    wait(1.3s)
    tab.pointer_up()
    expect figures(tab) == ["29", "1 / par 4", "Dry"]
    tab.press("r")
  }
}
