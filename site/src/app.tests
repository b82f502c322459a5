import random
import test_tabs { BrowserTab, css, open_tab, role, wait }
import ./rules/weekdays { Day }
import ./player {
  choose, choose_guests, go_to_guest, marks, open_game, open_on_touch_screen, pour, serve,
}

with test_tabs

test "the page opens on the tower" {
  tab = open_tab("/")
  expect tab.texts(css("h1")) == ["Lid on the Cauldron"]
  expect tab.is_visible(role(:img, "The witch’s tower"))
}

test "the tower, the gauge and the button are all in view on a phone and on a laptop" {
  tab = open_tab("/")
  for (width, height) in [(390, 664), (360, 740), (820, 1180), (1280, 640), (844, 390)] {
    tab.resize(width, height)
    expect not tab.overflows_horizontally(css("html"))
    for part in [".stage", ".gauge", "#hold"] {
      box = tab.bounding_box(css(part))
      expect (width, part, box.y >= 0.0 and box.y + box.height <= F64(height))
        == (width, part, true)
    }
  }
}

fn is_in_view(tab: BrowserTab, part: Str, width: Int, height: Int) -> Bool {
  box = tab.bounding_box(css(part))
  0.0 <= box.x <= F64(width) - box.width and 0.0 <= box.y <= F64(height) - box.height
}

fn out_of_view(tab: BrowserTab, width: Int, height: Int) -> List<Text> {
  parts: List<Text> = [".stage", ".gauge", "#hold"]
  parts.filter(part => not is_in_view(tab, part, width, height))
}

// The picture is 1000 by 1060, and is drawn as large as will fit.
fn tower_height(tab: BrowserTab) -> F64 {
  box = tab.bounding_box(css("#action"))
  min(box.height, box.width * 1.06)
}

test "a small phone shows the tower, the gauge and the button, and can scroll to the story" {
  set_time_limit(2m)
  tab = open_tab("/")
  for (width, height) in [(375, 553), (360, 640)] {
    tab.resize(width, height)
    for night in Day.all {
      choose(tab, night)
      expect (height, night, out_of_view(tab, width, height)) == (height, night, [])
      expect tower_height(tab) >= 272.0
      tab.scroll_by(css(".stage"), 0.0, 1000.0)
      expect tab.texts(css(".story h2")) == [night.title]
      expect is_in_view(tab, ".story", width, height)
      tab.scroll_by(css("#hold"), 0.0, -1000.0)
    }
  }
}

// The sizes include those on each side of where the layout changes.
test "every upright screen from 360 by 553 has them all in view on every night, at full size" {
  set_time_limit(5m)
  tab = open_tab("/")
  for night in Day.all {
    choose(tab, night)
    for width in [360, 375, 430, 552, 820] {
      for height in [553, 600, 640, 663, 664, 740, 932, 1180] {
        if width > height { continue }
        tab.resize(width, height)
        expect (night, width, height, out_of_view(tab, width, height)) == (night, width, height, [])

        // The tower takes all but 392 pixels of the height, as far as the width allows.
        expect tower_height(tab) > F64(height - 392).clamp(272.0, F64(width) * 1.06) - 0.1
      }
    }
  }
}

test "the story stays above the tower where there's room, and on screens too small to fit anyway" {
  tab = open_tab("/")
  for (width, height) in [(360, 664), (820, 1180), (359, 553), (360, 552)] {
    tab.resize(width, height)
    is_above = tab.bounding_box(css(".story")).y < tab.bounding_box(css(".stage")).y
    expect (width, height, is_above) == (width, height, true)
  }
}

fn all_tabs_are_in_view(tab: BrowserTab, width: Int, height: Int) -> Bool {
  [1, 2, 3, 4, 5, 6, 7, 8].all(it => {
    part = "[role=tab]:nth-child({it})"
    is_in_view(tab, part, width, height) and not tab.overflows_horizontally(css(part))
  })
}

fn overlaps(tab: BrowserTab, one: Str, other: Str) -> Bool {
  (a, b) = (tab.bounding_box(css(one)), tab.bounding_box(css(other)))
  a.x < b.x + b.width and b.x < a.x + a.width and a.y < b.y + b.height and b.y < a.y + a.height
}

test "the title and its five buttons are in view with the rest, and nothing overlaps" {
  set_time_limit(2m)
  tab = open_game()
  expect tab.count(css("header > button")) == 5
  buttons = List.filled_by(5, i => "header > button:nth-of-type({i + 1})")
  parts: List<Text> = buttons + ["h1", ".week", ".stage", ".gauge", "#hold"]
  for (width, height) in [(360, 553), (667, 375), (1000, 700)] {
    tab.resize(width, height)
    expect all_tabs_are_in_view(tab, width, height) and tower_height(tab) >= 272.0
    expect not tab.overflows_horizontally(css("header"))
    for at, part in parts {
      expect (width, part, is_in_view(tab, part, width, height)) == (width, part, true)
      expect (width, part, parts[..at].filter(it => overlaps(tab, part, it))) == (width, part, [])
    }
  }
}

// What's wrong with the parts that an upright screen has to show together.
fn layout_faults(tab: BrowserTab, width: Int, height: Int) -> List<Text> {
  boxes = tab.bounding_boxes(css("h1, header > button, [role=tab], .stage, .gauge, #hold"))
  expect boxes.size == 17

  var faults = List<Text>()
  for at, box in boxes {
    if not (0.0 <= box.x <= F64(width) - box.width and 0.0 <= box.y <= F64(height) - box.height) {
      faults.push("part {at} is cut off")
    }

    if boxes[..at].any(it => it.overlaps(box)) { faults.push("part {at} overlaps another") }
  }

  if tower_height(tab) < 272.0 { faults.push("the tower is too small") }
  faults
}

test "a touch screen shows every part, after starting over and with the recipe shown too" {
  set_time_limit(5m)
  night = each("Monday", "Thursday", "guest")
  tab = open_on_touch_screen(address: if night == "guest" { "/?guest=999" } else { "/" })
  if night == "Thursday" { choose(tab, :thursday) }
  for (width, height) in [(360, 553), (375, 553), (360, 664), (375, 667), (360, 740), (390, 800)] {
    tab.resize(width, height)
    expect (width, height, layout_faults(tab, width, height)) == (width, height, [])
    tab.tap("Start over")
    expect (width, height, layout_faults(tab, width, height)) == (width, height, [])
    tab.tap("Show the recipe")
    tab.scroll_by(css(".gauge"), 0.0, -2000.0)
    expect (width, height, layout_faults(tab, width, height)) == (width, height, [])
    tab.tap("Hide the recipe")
    tab.tap("Start over")
  }
}

// Half of the heights are on one side or the other of where the layout changes.
test "so does any upright screen from 360 by 553, on any night, with a finger or a mouse" {
  set_time_limit(5m)
  has_touch = each(true, false)
  tab = if has_touch { open_on_touch_screen() } else { open_game() }
  var rng = random.new(1)
  for round in 0..14 {
    if Day.all.get(round) is some(day) {
      choose(tab, day)
    } else {
      choose_guests(tab)
      go_to_guest(tab, "{1 + rng.below(999)}")
    }

    if round % 2 == 0 { tab.click("Show the recipe") }
    tab.press("r")
    for height in [
      553,
      663,
      664,
      553 + rng.below(150),
      553 + rng.below(400),
      553 + rng.below(900),
    ] {
      width = if rng.below(2) == 0 { 360 } else { 360 + rng.below(height - 359) }
      tab.resize(width, height)
      expect (round, width, height, layout_faults(tab, width, height)) == (round, width, height, [])
    }
  }
}

test "the buttons are still in view on a screen that's narrower than that" {
  tab = open_game()
  for (width, height) in [(320, 520), (568, 320)] {
    tab.resize(width, height)
    expect (width, is_in_view(tab, "header > button:last-of-type", width, height)) == (width, true)
  }
}

fn scroll_to_foot(tab: BrowserTab) { tab.scroll_by(css(".gauge"), 0.0, 2000.0) }

test "on a small phone, going to a number or starting over brings the game back into view" {
  tab = open_game(address: "/?guest=1")
  tab.resize(360, 553)
  scroll_to_foot(tab)
  expect out_of_view(tab, 360, 553).has(".stage")
  go_to_guest(tab, "999")
  expect out_of_view(tab, 360, 553) == [] and all_tabs_are_in_view(tab, 360, 553)
  expect tower_height(tab) >= 272.0

  tab.click("Show the recipe")
  scroll_to_foot(tab)
  expect out_of_view(tab, 360, 553).has(".stage")
  tab.press("r")
  expect out_of_view(tab, 360, 553) == [] and all_tabs_are_in_view(tab, 360, 553)
  expect marks(tab).size == 1 and is_in_view(tab, ".gauge .tag", 360, 553)
}

test "so does each other way of starting a supper, upright or not" {
  set_time_limit(5m)
  (width, height) = each((360, 553), (844, 390))
  tab = open_game()
  tab.resize(width, height)
  for button in ["Cook it again", "On to Tuesday"] {
    for size in [14, 14] { pour(tab, size) }
    serve(tab, [8])
    tab.scroll_by(css("#verdict"), 0.0, 60.0)
    tab.click(button)
    expect (button, out_of_view(tab, width, height)) == (button, [])
  }

  scroll_to_foot(tab)
  expect out_of_view(tab, width, height) != []
  tab.press_in("Show the recipe", "r")
  expect out_of_view(tab, width, height) == []
  scroll_to_foot(tab)
  tab.reload()
  wait(100ms)
  expect out_of_view(tab, width, height) == []
}

test "on a screen that's too small for the tabs as well, starting over shows those three" {
  tab = open_game()
  tab.resize(320, 520)
  expect out_of_view(tab, 320, 520).has("#hold")
  scroll_to_foot(tab)
  tab.press("r")
  expect out_of_view(tab, 320, 520) == []
}

// These have the longest story, the widest list of bowls, and a mark under the tallest column.
test "guest nights fit upright screens too, with the recipe shown and every star won" {
  set_time_limit(5m)
  tab = open_game(address: "/?guest=1")
  all_won = List.filled_by(999, i => "\"guest {i + 1}\":3").join(",")
  tab.store(:local, "record", "\{\"best\":\{{all_won}}}")
  expect tab.texts(css(".week .stars b"))[7] == "★ 2997"
  for number in [738, 244, 39] {
    go_to_guest(tab, "{number}")
    tab.click("Show the recipe")
    for (width, height) in [
      (360, 553), (360, 663), (360, 664), (375, 667), (552, 553), (820, 1180),
    ] {
      tab.resize(width, height)
      tab.press("r")
      expect (number, width, height, out_of_view(tab, width, height)) == (number, width, height, [])
      expect tower_height(tab) >= 272.0 and all_tabs_are_in_view(tab, width, height)
      expect not tab.overflows_horizontally(css("html"))
    }
  }
}

test "the page survives being used at random" {
  set_time_limit(2m)
  open_tab("/").run_random_steps(60)
}

test "so does a guest night" {
  set_time_limit(2m)
  open_tab("/?guest=5").run_random_steps(60)
}
