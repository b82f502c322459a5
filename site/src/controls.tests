import test_tabs { BrowserTab, css, role, wait }
import ./player { empty_the_pot, figures, open_game, pour, time_for }

with test_tabs

test "holding Space builds froth, and letting go pours it" {
  tab = open_game()
  expect figures(tab) == ["36", "0 / par 4", "Dry"]
  tab.key_down("space")
  wait(time_for(5))
  expect tab.is_visible("Let go to pour 5")
  tab.key_up("space")
  expect tab.is_visible("Hold the lid")
  expect figures(tab) == ["31", "1 / par 4", "Dry"]
}

test "the button and the tower can be held with a pointer, and the button with Enter" {
  tab = open_game()
  for target in [css("#hold"), css(".stage")] {
    tab.point_at(target, 20.0, 20.0)
    tab.pointer_down()
    wait(time_for(3))
    tab.point_at(css("h1"), 5.0, 5.0)
    tab.pointer_up()
  }

  tab.focus(css("#hold"))
  tab.key_down("enter")
  wait(time_for(2))
  tab.key_up("enter")
  expect figures(tab) == ["28", "3 / par 4", "Dry"]
}

test "the lid rattles for over a second, blows off, and isn't held again by a repeating key" {
  tab = open_game()
  tab.key_down("space")
  wait(2300ms)
  expect tab.is_visible("It’s rattling! Pour 12")
  wait(1s)
  expect tab.is_visible("It’s rattling! Pour 14")
  wait(200ms)
  expect tab.is_visible("The lid blew off!")
  wait(2s)
  tab.key_repeat("space")
  tab.key_up("space")
  expect tab.is_visible("Hold the lid")
  expect figures(tab) == ["22", "1 / par 4", "Dry"]
}

test "a click doesn't let go of a lid that a key is holding" {
  tab = open_game()
  tab.key_down("space")
  wait(time_for(2))
  tab.click(css("#hold"))
  expect tab.is_visible("Let go to pour 2")
}

test "leaving the tab in the middle of a hold pours nothing" {
  tab = open_game()
  tab.key_down("space")
  wait(time_for(4))
  expect figures(tab) == ["32", "0 / par 4", "Dry"]
  tab.hide()
  wait(10s)
  tab.show()
  tab.key_up("space")
  expect figures(tab) == ["36", "0 / par 4", "Dry"]
}

test "a touch that turns into a scroll pours nothing" {
  tab = open_game()
  tab.finger_down(css(".stage"), 20.0, 20.0)
  wait(time_for(4))
  expect tab.is_visible("Let go to pour 4")
  tab.cancel_touch()
  expect figures(tab) == ["36", "0 / par 4", "Dry"]
}

test "a finger that slips on the tower still pours, on a screen that has nothing to scroll" {
  tab = open_game()
  tab.finger_down(css(".stage"), 200.0, 200.0)
  wait(time_for(4))
  tab.finger_move(css(".stage"), 200.0, 175.0)
  tab.finger_up()
  expect figures(tab) == ["32", "1 / par 4", "Dry"]
}

test "on any screen, a finger that slides up or sideways either scrolls the page or keeps its hold" {
  set_time_limit(2m)
  tab = open_game()
  for (width, height) in [(390, 664), (820, 1180), (844, 390), (1180, 820)] {
    tab.resize(width, height)
    for part in [".stage", "#hold"] {
      for (x, y) in [(60.0, 5.0), (100.0, 45.0)] {
        tab.reload()
        top = tab.bounding_box(css("h1")).y
        tab.finger_down(css(part), 60.0, 45.0)
        tab.finger_move(css(part), x, y)
        is_held = tab.count(css(".lid-held")) == 1
        tab.finger_up()
        has_scrolled = tab.bounding_box(css("h1")).y < top
        expect (width, part, y, is_held) == (width, part, y, not has_scrolled)
        tab.scroll_by(css(".stage"), 0.0, -1000.0)
      }
    }
  }
}

test "soup in the library is counted" {
  tab = open_game()
  pour(tab, 12)
  wait(5s)
  expect figures(tab) == ["24", "1 / par 4", "5 spilled"]
}

test "the advice says when enough is on its way, and when too little is left" {
  tab = open_game()
  for size in [7, 7, 4] {
    expect tab.is_visible("Hold this button, the tower or the space bar.")
    pour(tab, size)
  }

  expect tab.is_visible("That’s enough for everyone.")
  tab.click("Start over")
  pour(tab, 14)
  pour(tab, 14)

  // Soup isn't counted as wasted until it has landed.
  expect tab.is_visible("Hold this button, the tower or the space bar.")
  wait(3s)
  expect tab.is_visible("There isn’t enough left to fill every bowl.")
}

test "moving the focus while Enter holds the lid pours nothing" {
  tab = open_game()
  tab.focus(css("#hold"))
  tab.key_down("enter")
  wait(time_for(4))
  tab.focus("Start over")
  wait(4s)
  expect figures(tab) == ["36", "0 / par 4", "Dry"]
}

test "a page that stalls can't skip the rattle" {
  tab = open_game()
  tab.key_down("space")
  wait(2s)
  tab.set_frame_rate(1)
  wait(8s)
  expect tab.is_visible("Let go, or the lid will blow off.")
}

test "the button is dimmed when the pot is empty, and holding it does nothing" {
  tab = open_game()
  empty_the_pot(tab)
  expect tab.texts(css("#hold[aria-disabled=true]")) == ["The pot is empty"]
  pour(tab, 2)
  expect figures(tab) == ["0", "3 / par 4", "Dry"]
}

test "a right click pours nothing" {
  tab = open_game()
  tab.right_click(css(".stage"))
  expect figures(tab) == ["36", "0 / par 4", "Dry"]
}

test "a second finger can't let go of the lid, and a lost touch doesn't end a key's hold" {
  tab = open_game()
  tab.finger_down(css(".stage"), 20.0, 20.0)
  wait(time_for(3))
  tab.finger_down(css("#hold"), 20.0, 20.0, finger: 2)
  tab.finger_up(finger: 2)
  expect tab.is_visible("Let go to pour 3")
  tab.finger_up()

  tab.key_down("space")
  wait(time_for(2))
  tab.finger_down(css(".stage"), 20.0, 20.0)
  tab.cancel_touch()
  tab.key_up("space")
  expect figures(tab) == ["31", "2 / par 4", "Dry"]
}

test "the rattle lasts a second even when enough soup is on its way, and time is being hurried" {
  tab = open_game()
  for size in [7, 7, 4] { pour(tab, size) }
  expect tab.is_visible("That’s enough for everyone.")
  tab.key_down("space")
  wait(2300ms)
  expect tab.is_visible("It’s rattling! Pour 12")
  wait(1s)
  expect tab.is_visible("It’s rattling! Pour 14")
}

test "however slowly the frames come, at least ten of them show the rattle" {
  tab = open_game()
  tab.key_down("space")
  wait(2s)
  tab.set_frame_rate(1)
  var rattling = 0
  for _ in 0..20 {
    wait(1s)
    if tab.is_visible("Let go, or the lid will blow off.") { rattling += 1 }
  }

  expect tab.is_visible("The lid blew off!") and rattling >= 10
}

// Presses where the tooltip covers the tower, if it does, and returns whether it did.
fn expect_hold_through_tooltip(tab: BrowserTab) -> Bool {
  (tip, tower) = (tab.bounding_box(role(:tooltip)), tab.bounding_box(css(".stage")))
  expect not tip.overlaps(tab.bounding_box(css("#hold")))

  left = max(tip.x, tower.x) + 1.0
  top = max(tip.y, tower.y) + 1.0
  if left >= min(tip.x + tip.width, tower.x + tower.width) { return false }
  if top >= min(tip.y + tip.height, tower.y + tower.height) { return false }
  tab.point_at(css(".stage"), left - tower.x, top - tower.y)
  tab.pointer_down()
  expect tab.is_visible("Let go to pour 1")

  // This calls the hold off.
  tab.hide()
  tab.show()
  tab.pointer_up()
  true
}

// A tooltip changes sides if it has no room, so the last of these scrolls the gauge to the top.
test "on any screen, no tooltip covers the big button or keeps a press from the tower" {
  set_time_limit(5m)
  tab = open_game(address: "/?guest=10")
  tab.set_frame_rate(5)
  tab.click("Show the recipe")
  var presses = 0
  for (width, height, scrolled) in [
    (1280, 720, 0.0), (844, 390, 0.0), (568, 320, -100.0), (360, 553, 0.0), (360, 553, 345.0),
  ] {
    tab.resize(width, height)
    tab.press("r")
    tab.scroll_by(css(".gauge"), 0.0, scrolled)
    for words in tips(tab) {
      target = css("[data-tip=\"{words}\"]")
      box = tab.bounding_box(target)
      if box.y + box.height < 10.0 { continue }
      tab.point_at(target, box.width / 2.0, box.height - 8.0)
      wait(400ms)
      expect tab.has_text(role(:tooltip), words)
      if expect_hold_through_tooltip(tab) { presses += 1 }
    }
  }

  expect presses > 0
}

fn tips(tab: BrowserTab) -> List<Text> {
  buttons = List.filled_by(5, i => "header > button:nth-of-type({i + 1})")
  columns = List.filled_by(tab.count(css(".gauge li")), i => ".gauge li:nth-child({i + 1})")
  expect tab.count(css("[data-tip]")) == buttons.size + columns.size
  (buttons + columns).filter_map(it => tab.attribute(css(it), "data-tip"))
}
