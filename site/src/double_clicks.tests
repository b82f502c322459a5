import test_tabs { BrowserTab, css, wait }
import ./art/point { Point, at }
import ./player { figures, open_game, open_on_touch_screen, pour, serve }

with test_tabs

type Device = mouse | finger

// Scrolls to the target, and returns where its middle is in the window.
fn spot_of(tab: BrowserTab, target: Str) -> Point {
  tab.hover(target)
  box = tab.bounding_box(target)
  at(box.x + box.width / 2.0, box.y + box.height / 2.0)
}

// Clicks or taps whatever is at this point of the window, and returns whether that held the lid.
fn click_at(tab: BrowserTab, device: Device, spot: Point) -> Bool {
  top = css(if tab.count(css("dialog")) == 1 { "dialog" } else { "html" })
  box = tab.bounding_box(top)
  if device == :finger {
    tab.finger_down(top, spot.x - box.x, spot.y - box.y)
  } else {
    tab.point_at(top, spot.x - box.x, spot.y - box.y)
    tab.pointer_down()
  }

  is_held = tab.count(css(".lid-held")) == 1
  if device == :finger { tab.finger_up() } else { tab.pointer_up() }
  is_held
}

fn double_click_at(tab: BrowserTab, spot: Point) {
  _ = click_at(tab, :mouse, spot)
  wait(150ms)
  _ = click_at(tab, :mouse, spot)
}

test "a double click that closes the help pours nothing, but one on the big button pours twice" {
  set_time_limit(2m)
  tab = open_game()
  tab.resize(1366, 768)
  tab.click("How to play")
  spot = spot_of(tab, "Back to the soup")
  double_click_at(tab, spot)
  expect (tab.count(css("dialog")), figures(tab)) == (0, ["36", "0 / par 4", "Dry"])
  wait(1s)
  expect click_at(tab, :mouse, spot)

  tab.press("r")
  double_click_at(tab, spot_of(tab, css("#hold")))
  expect figures(tab) == ["34", "2 / par 4", "Dry"]
}

test "a double tap on a verdict's button pours nothing, and Space holds the lid at once" {
  set_time_limit(3m)
  (button, pot, par) = each(("On to Tuesday", 54, 5), ("Cook it again", 36, 4))
  tab = open_on_touch_screen()
  tab.resize(360, 553)
  for size in [7, 6] { pour(tab, size) }
  serve(tab, [5])
  expect tab.texts(css("#verdict")) == ["A perfect supper!"]

  // The big button comes up just under this one's foot, and a finger seldom lands twice on one
  // spot.
  foot = spot_of(tab, button) + at(0.0, 18.0)
  _ = click_at(tab, :finger, foot)
  wait(150ms)
  _ = click_at(tab, :finger, foot + at(0.0, 10.0))
  expect figures(tab) == ["{pot}", "0 / par {par}", "Dry"]
  tab.key_down("space")
  expect tab.is_visible("Let go to pour 1")
}
