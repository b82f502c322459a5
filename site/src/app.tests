import test_tabs { css, open_tab, role }

with test_tabs

test "the page opens on the tower" {
  tab = open_tab("/")
  expect tab.texts(css("h1")) == ["Lid on the Cauldron"]
  expect tab.is_visible(role(:img, "The witch’s tower"))
}
