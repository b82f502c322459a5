// What's in view on each size of screen. A new size that the game has to fit goes in one of the two
// lists below, and a new thing to ask of every such screen goes in `layout_faults`.
import random
import test_tabs { BoundingBox, BrowserTab, css, wait }
import ./rules/weekdays { Day }
import ./player {
  choose, choose_guests, empty_the_pot, go_to_guest, guests_tab, let_stairs_clear, lit_stars, marks,
  open_game, open_on_touch_screen,
}

with test_tabs

// A width and a height, in pixels.
type Screen = (Int, Int)

const smallest_upright: Screen = (360, 553)

const upright_screens: List<Screen> = [
  // These are the shortest, from the narrowest to the widest.
  smallest_upright, (375, 553), (552, 553),
  // The story moves above the tower between these two.
  (360, 663), (360, 664),
  // These are common phones, and a tablet.
  (390, 664), (375, 667), (360, 740), (390, 800), (820, 1180),
]

const wide_screens: List<Screen> = [(667, 375), (844, 390), (1000, 700), (1280, 640)]

fn resize(tab: BrowserTab, screen: Screen) { tab.resize(screen.0, screen.1) }

fn is_on(screen: Screen, box: BoundingBox) -> Bool {
  0.0 <= box.x <= F64(screen.0) - box.width and 0.0 <= box.y <= F64(screen.1) - box.height
}

fn is_in_view(tab: BrowserTab, screen: Screen, part: Str) -> Bool {
  is_on(screen, tab.bounding_box(css(part)))
}

// Whether the three parts that it takes to play are in view, whatever has become of the rest.
fn is_playable(tab: BrowserTab, screen: Screen) -> Bool {
  [".stage", ".gauge", "#hold"].all(part => is_in_view(tab, screen, part))
}

// What's wrong with the layout, on a screen that the whole game has to fit.
fn layout_faults(tab: BrowserTab, screen: Screen) -> List<Text> {
  var faults = List<Text>()

  // The title, its five buttons and those three go with the row of tabs, and then with each tab.
  for (tabs, count) in [(".week", 1), ("[role=tab]", 8)] {
    parts = "h1, header > button, {tabs}, .stage, .gauge, #hold"
    boxes = tab.bounding_boxes(css(parts))
    expect boxes.size == 9 + count
    for at, box in boxes {
      if not is_on(screen, box) { faults.push("match {at} of {parts} is cut off") }
      if boxes[..at].any(it => it.overlaps(box)) { faults.push("match {at} of {parts} overlaps") }
    }
  }

  if tab.overflows_horizontally(css("html, header, [role=tab]")) { faults.push("it's too wide") }
  if not has_full_size_tower(tab, screen) { faults.push("the tower is too small") }
  faults
}

// The picture is 1000 by 1060, and is drawn as large as will fit. It's at least 272 pixels high,
// and on an upright screen it takes all but 392, as far as the width allows.
fn has_full_size_tower(tab: BrowserTab, screen: Screen) -> Bool {
  (width, height) = (F64(screen.0), F64(screen.1))
  canvas = tab.bounding_box(css("#action"))
  tower = min(canvas.height, canvas.width * 1.06)
  tower >= 272.0 and (width > height or tower > min(height - 392.0, width * 1.06) - 0.1)
}

// `scene` says what's on the page, for a failure to report.
fn expect_fit(tab: BrowserTab, screen: Screen, scene: Str) {
  expect (scene, screen, layout_faults(tab, screen)) == (scene, screen, [])
}

fn scroll_to_foot(tab: BrowserTab) { tab.scroll_by(css(".gauge"), 0.0, 2000.0) }

fn scroll_to_top(tab: BrowserTab) { tab.scroll_by(css(".gauge"), 0.0, -2000.0) }

test "the game fits a laptop, and a phone on its side" {
  tab = open_game()
  for screen in wide_screens {
    resize(tab, screen)
    expect_fit(tab, screen, "Monday")
  }
}

test "each night of the week fits the upright screens, and a grid of sizes between them" {
  set_time_limit(5m)
  var screens = Set.of(upright_screens)
  for width in [360, 375, 430, 552, 820] {
    for height in [553, 600, 640, 663, 664, 740, 932, 1180] {
      if width <= height { screens.add((width, height)) }
    }
  }

  tab = open_game()
  for night in Day.all {
    choose(tab, night)
    for screen in screens {
      resize(tab, screen)
      expect_fit(tab, screen, night.label)
    }
  }
}

// These have the longest story, the widest list of bowls, and a mark under the tallest column.
test "the most crowded guest nights fit them, with the recipe shown and every star won" {
  set_time_limit(5m)
  tab = open_game(address: "/?guest=1")
  all_won = List.filled_by(999, i => "\"guest {i + 1}\":3").join(",")
  tab.store(:local, "record", "\{\"best\":\{{all_won}}}")
  expect lit_stars(tab, guests_tab) == "★ 2997"
  for number in [738, 244, 39] {
    go_to_guest(tab, "{number}")
    tab.click("Show the recipe")
    for screen in upright_screens {
      resize(tab, screen)
      tab.press("r")
      expect_fit(tab, screen, "guest night {number}")
    }
  }
}

test "a touch screen fits them too, even after a tap starts over or shows the recipe" {
  set_time_limit(5m)
  night = each("Monday", "Thursday", "guest")
  tab = open_on_touch_screen(address: if night == "guest" { "/?guest=999" } else { "/" })
  if night == "Thursday" { choose(tab, :thursday) }
  for screen in upright_screens {
    resize(tab, screen)
    expect_fit(tab, screen, "just resized")
    tab.tap("Start over")
    expect_fit(tab, screen, "started over")
    tab.tap("Show the recipe")
    scroll_to_top(tab)
    expect_fit(tab, screen, "with the recipe")
    tab.tap("Hide the recipe")
    tab.tap("Start over")
  }
}

// Half of the heights are on one side or the other of where the layout changes.
test "upright screens and guest nights that are drawn at random fit, with a finger or a mouse" {
  set_time_limit(5m)
  has_touch = each(true, false)
  tab = if has_touch { open_on_touch_screen() } else { open_game() }
  var rng = random.new(1)
  for round in 0..14 {
    if Day.all.get(round) is some(day) {
      choose(tab, day)
    } else {
      choose_guests(tab)
      go_to_guest(tab, "{1 + rng.below(999)}")
    }

    if round % 2 == 0 { tab.click("Show the recipe") }
    tab.press("r")
    for height in [553, 663, 664] + [150, 400, 900].map(spread => 553 + rng.below(spread)) {
      width = if rng.below(2) == 0 { 360 } else { 360 + rng.below(height - 359) }
      resize(tab, (width, height))
      expect_fit(tab, (width, height), "round {round}")
    }
  }
}

test "a short phone can scroll to each night's story" {
  set_time_limit(2m)
  tab = open_game()
  for screen in [(375, 553), (360, 640)] {
    resize(tab, screen)
    for night in Day.all {
      choose(tab, night)
      expect_fit(tab, screen, night.label)
      scroll_to_foot(tab)
      expect tab.texts(css(".story h2")) == [night.title] and is_in_view(tab, screen, ".story")
      scroll_to_top(tab)
    }
  }
}

test "the story stays above the tower where there's room, and on screens too small to fit anyway" {
  tab = open_game()
  for screen in [(360, 664), (820, 1180), (359, 553), (360, 552)] {
    resize(tab, screen)
    is_above = tab.bounding_box(css(".story")).y < tab.bounding_box(css(".stage")).y
    expect (screen, is_above) == (screen, true)
  }
}

test "on a small phone, going to a number or starting over brings the game back into view" {
  tab = open_game(address: "/?guest=1")
  screen = smallest_upright
  resize(tab, screen)
  scroll_to_foot(tab)
  expect not is_in_view(tab, screen, ".stage")
  go_to_guest(tab, "999")
  expect_fit(tab, screen, "gone to a number")

  tab.click("Show the recipe")
  scroll_to_foot(tab)
  expect not is_in_view(tab, screen, ".stage")
  tab.press("r")
  expect_fit(tab, screen, "started over")
  expect marks(tab).size == 1 and is_in_view(tab, screen, ".gauge .tag")
}

test "so does each other way of starting a supper, upright or not" {
  set_time_limit(5m)
  screen = each(smallest_upright, (844, 390))
  tab = open_game()
  resize(tab, screen)
  for button in ["Cook it again", "On to Tuesday"] {
    empty_the_pot(tab)
    let_stairs_clear(tab)
    tab.scroll_by(css("#verdict"), 0.0, 60.0)
    tab.click(button)
    expect (button, is_playable(tab, screen)) == (button, true)
  }

  scroll_to_foot(tab)
  expect not is_playable(tab, screen)
  tab.press_in("Show the recipe", "r")
  expect is_playable(tab, screen)
  scroll_to_foot(tab)
  tab.reload()
  wait(100ms)
  expect is_playable(tab, screen)
}

test "a screen that's too small for the whole game still shows the title's buttons" {
  tab = open_game()
  for screen in [(320, 520), (568, 320)] {
    resize(tab, screen)
    expect (screen, is_in_view(tab, screen, "header > button:last-of-type")) == (screen, true)
  }
}

test "starting over on such a screen brings the tower, the gauge and the big button into view" {
  tab = open_game()
  screen = (320, 520)
  resize(tab, screen)
  expect not is_in_view(tab, screen, "#hold")
  scroll_to_foot(tab)
  tab.press("r")
  expect is_playable(tab, screen)
}
