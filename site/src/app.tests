import test_tabs { css, open_tab, role, wait }
import ./player {
  figures, has_soup_on_stairs, let_stairs_clear, open_game, orders, pour, time_for, verdict_shown,
}

with test_tabs

test "the page opens on the tower" {
  tab = open_tab("/")
  expect tab.texts(css("h1")) == ["Lid on the Cauldron"]
  expect tab.is_visible(role(:img, "The witch’s tower"))
}

test "the README's first supper goes as it says" {
  set_time_limit(2m)
  tab = open_game()
  expect figures(tab) == ["36", "0 / par 4", "Dry"]
  tab.key_down("space")
  wait(time_for(7))
  expect tab.is_visible("Let go to pour 7")
  tab.key_up("space")
  wait(8s)
  expect not has_soup_on_stairs(tab) and orders(tab)[0] == "Cat 2/5"

  for size in [6, 5] {
    pour(tab, size)
    let_stairs_clear(tab)
  }

  expect verdict_shown(tab) == ["A perfect supper!"] and tab.count(css(".earned .lit")) == 3
}

test "the page survives being used at random" {
  set_time_limit(2m)
  open_tab("/").run_random_steps(60)
}

test "so does a guest night" {
  set_time_limit(2m)
  open_tab("/?guest=5").run_random_steps(60)
}
