import test_tabs { BrowserTab, css, wait }
import ./art/point { Point, at }
import ./player {
  choose_guests, empty_the_pot, figures, guests_tab, let_stairs_clear, number_field, open_game,
  open_on_touch_screen, pour, serve, tab_of, verdict_shown,
}

with test_tabs

type Device = mouse | finger

// Scrolls to the target, and returns where its middle is in the window.
fn spot_of(tab: BrowserTab, target: Str) -> Point {
  tab.hover(target)
  box = tab.bounding_box(target)
  at(box.x + box.width / 2.0, box.y + box.height / 2.0)
}

// Clicks or taps whatever is at this point of the window, and returns whether that held the lid.
fn click_at(tab: BrowserTab, device: Device, spot: Point) -> Bool {
  top = css(if tab.count(css("dialog")) == 1 { "dialog" } else { "html" })
  box = tab.bounding_box(top)
  if device == :finger {
    tab.finger_down(top, spot.x - box.x, spot.y - box.y)
  } else {
    tab.point_at(top, spot.x - box.x, spot.y - box.y)
    tab.pointer_down()
  }

  is_held = tab.count(css(".lid-held")) == 1
  if device == :finger { tab.finger_up() } else { tab.pointer_up() }
  is_held
}

fn double_click_at(tab: BrowserTab, spot: Point) {
  _ = click_at(tab, :mouse, spot)
  wait(150ms)
  _ = click_at(tab, :mouse, spot)
}

test "a double click that closes the help pours nothing, but one on the big button pours twice" {
  set_time_limit(2m)
  tab = open_game()
  tab.resize(1366, 768)
  tab.click("How to play")
  spot = spot_of(tab, "Back to the soup")
  double_click_at(tab, spot)
  expect (tab.count(css("dialog")), figures(tab)) == (0, ["36", "0 / par 4", "Dry"])
  wait(1s)
  expect click_at(tab, :mouse, spot)

  tab.press("r")
  double_click_at(tab, spot_of(tab, css("#hold")))
  expect figures(tab) == ["34", "2 / par 4", "Dry"]
}

test "a double tap on a verdict's button pours nothing, and Space holds the lid at once" {
  set_time_limit(3m)
  (button, pot, par) = each(("On to Tuesday", 54, 5), ("Cook it again", 36, 4))
  tab = open_on_touch_screen()
  tab.resize(360, 553)
  for size in [7, 6] { pour(tab, size) }
  serve(tab, [5])
  expect verdict_shown(tab) == ["A perfect supper!"]

  // The big button comes up just under this one's foot, and the second tap is a little lower.
  foot = spot_of(tab, button) + at(0.0, 18.0)
  _ = click_at(tab, :finger, foot)
  wait(150ms)
  _ = click_at(tab, :finger, foot + at(0.0, 10.0))
  expect figures(tab) == ["{pot}", "0 / par {par}", "Dry"]
  tab.key_down("space")
  expect tab.is_visible("Let go to pour 1")
}

type Way = help_button | outside_help | start_over | weekday | guests | number | again | onward

// Sets the page up so that a click on the spot that's returned closes the help or starts a supper,
// and leaves the tower or the big button 25 pixels below it.
fn aim(tab: BrowserTab, way: Way) -> Point {
  (width, height) = match way {
    :help_button | :outside_help => (1366, 768)
    :start_over => (320, 500)
    else => (360, 553)
  }

  tab.resize(width, height)
  if way is :help_button | :outside_help { tab.click("How to play") }
  if way is :again | :onward {
    empty_the_pot(tab)
    let_stairs_clear(tab)
  }

  if way == :number {
    choose_guests(tab)
    tab.type(number_field, "2")
    tab.scroll_by(css("#guest-number"), 0.0, 2000.0)
  }

  match way {
    :help_button => spot_of(tab, "Back to the soup")
    :outside_help => at(100.0, 100.0)
    :start_over => spot_of(tab, "Start over") + at(0.0, 12.0)
    :weekday => spot_of(tab, css(tab_of(:tuesday))) + at(0.0, 15.0)
    :guests => spot_of(tab, css(guests_tab)) + at(0.0, 15.0)
    :number => spot_of(tab, "Go") + at(-10.0, 14.0)
    :again => spot_of(tab, "Cook it again") + at(0.0, 18.0)
    :onward => spot_of(tab, "On to Tuesday") + at(0.0, 18.0)
  }
}

test "whichever click closes the help or starts a supper, just a press near it and soon is ignored" {
  set_time_limit(3m)
  way = each(Way.all)
  device = each(Device.all)
  tab = if device == :finger { open_on_touch_screen() } else { open_game() }
  spot = aim(tab, way)
  _ = click_at(tab, device, spot)

  // These are 27.7 and 32.0 pixels away.
  (near, far) = (spot + at(12.0, 25.0), spot + at(20.0, 25.0))
  wait(100ms)
  expect not click_at(tab, device, near)
  expect click_at(tab, device, far)
  wait(350ms)
  expect not click_at(tab, device, near)
  wait(100ms)
  expect click_at(tab, device, near)
}

test "a click that does neither, or a key that does either, costs no press" {
  set_time_limit(3m)
  device = each(Device.all)
  tab = open_game()
  tab.resize(360, 553)
  monday = spot_of(tab, css(tab_of(:monday))) + at(0.0, 15.0)
  _ = click_at(tab, device, monday)
  expect click_at(tab, device, monday + at(0.0, 25.0))

  // A click that comes of a key says that it's at the window's corner.
  tab.resize(1366, 768)
  corner = at(5.0, 5.0)
  all_keys: List<List<Text>> = [
    ["r"],
    ["?", "escape"],
    ["?", "tab", "enter"],
    ["?", "tab", "space"],
  ]
  for keys in all_keys {
    expect click_at(tab, device, corner)
    for key in keys { tab.press(key) }
    expect (keys, tab.count(css("dialog")), click_at(tab, device, corner)) == (keys, 0, true)
  }
}
