import test_tabs { BrowserTab, css, open_tab, role }
import ./rules/weekdays { Day }
import ./player { choose }

with test_tabs

test "the page opens on the tower" {
  tab = open_tab("/")
  expect tab.texts(css("h1")) == ["Lid on the Cauldron"]
  expect tab.is_visible(role(:img, "The witch’s tower"))
}

test "the tower, the gauge and the button are all in view on a phone and on a laptop" {
  tab = open_tab("/")
  for (width, height) in [(390, 664), (360, 740), (820, 1180), (1280, 640), (844, 390)] {
    tab.resize(width, height)
    expect not tab.overflows_horizontally(css("html"))
    for part in [".stage", ".gauge", "#hold"] {
      box = tab.bounding_box(css(part))
      expect (width, part, box.y >= 0.0 and box.y + box.height <= F64(height))
        == (width, part, true)
    }
  }
}

fn is_in_view(tab: BrowserTab, part: Str, width: Int, height: Int) -> Bool {
  box = tab.bounding_box(css(part))
  0.0 <= box.x <= F64(width) - box.width and 0.0 <= box.y <= F64(height) - box.height
}

fn out_of_view(tab: BrowserTab, width: Int, height: Int) -> List<Text> {
  parts: List<Text> = [".stage", ".gauge", "#hold"]
  parts.filter(part => not is_in_view(tab, part, width, height))
}

// The picture is 1000 by 1060, and is drawn as large as will fit.
fn tower_height(tab: BrowserTab) -> F64 {
  box = tab.bounding_box(css("#action"))
  min(box.height, box.width * 1.06)
}

test "a small phone shows the tower, the gauge and the button, and can scroll to the story" {
  set_time_limit(2m)
  tab = open_tab("/")
  for (width, height) in [(375, 553), (360, 640)] {
    tab.resize(width, height)
    for night in Day.all {
      choose(tab, night)
      expect (height, night, out_of_view(tab, width, height)) == (height, night, [])
      expect tower_height(tab) >= 272.0
      tab.scroll_by(css(".stage"), 0.0, 1000.0)
      expect tab.texts(css(".story h2")) == [night.title]
      expect is_in_view(tab, ".story", width, height)
      tab.scroll_by(css("#hold"), 0.0, -1000.0)
    }
  }
}

// The sizes include those on each side of where the layout changes.
test "every upright screen from 360 by 553 has them all in view on every night, at full size" {
  set_time_limit(5m)
  tab = open_tab("/")
  for night in Day.all {
    choose(tab, night)
    for width in [360, 375, 430, 552, 820] {
      for height in [553, 600, 640, 663, 664, 740, 932, 1180] {
        if width > height { continue }
        tab.resize(width, height)
        expect (night, width, height, out_of_view(tab, width, height)) == (night, width, height, [])

        // The tower takes all but 392 pixels of the height, as far as the width allows.
        expect tower_height(tab) > F64(height - 392).clamp(272.0, F64(width) * 1.06) - 0.1
      }
    }
  }
}

test "the story stays above the tower where there's room, and on screens too small to fit anyway" {
  tab = open_tab("/")
  for (width, height) in [(360, 664), (820, 1180), (359, 553), (360, 552)] {
    tab.resize(width, height)
    is_above = tab.bounding_box(css(".story")).y < tab.bounding_box(css(".stage")).y
    expect (width, height, is_above) == (width, height, true)
  }
}

test "the page survives being used at random" {
  set_time_limit(2m)
  open_tab("/").run_random_steps(60)
}
