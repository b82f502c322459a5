import test_tabs { css, open_tab, role }

with test_tabs

test "the page opens on the tower" {
  tab = open_tab("/")
  expect tab.texts(css("h1")) == ["Lid on the Cauldron"]
  expect tab.is_visible(role(:img, "The witch’s tower"))
}

test "the tower, the gauge and the button are all in view on a phone and on a laptop" {
  tab = open_tab("/")
  for (width, height) in [(390, 664), (360, 740), (820, 1180), (1280, 640), (844, 390)] {
    tab.resize(width, height)
    expect not tab.overflows_horizontally(css("html"))
    for part in [".stage", ".gauge", "#hold"] {
      box = tab.bounding_box(css(part))
      expect (width, part, box.y >= 0.0 and box.y + box.height <= F64(height))
        == (width, part, true)
    }
  }
}

test "the page survives being used at random" {
  set_time_limit(2m)
  open_tab("/").run_random_steps(60)
}
