import test_tabs { css, open_tab, role }

with test_tabs

test "the page opens on the tower" {
  tab = open_tab("/")
  expect tab.texts(css("h1")) == ["Lid on the Cauldron"]
  expect tab.is_visible(role(:img, "The witch’s tower"))
}

test "the page survives being used at random" {
  set_time_limit(2m)
  open_tab("/").run_random_steps(60)
}

test "so does a guest night" {
  set_time_limit(2m)
  open_tab("/?guest=5").run_random_steps(60)
}
