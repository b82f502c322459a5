// Helpers for the tests that play in a browser tab.
import test_tabs { BrowserTab, TestColor, becomes_true, css, open_blank_tab, open_tab, wait }
import ./art/point { Point, at }
import ./art/trails { count_spot }
import ./rules/stairway { Place }
import ./rules/weekdays { Day }

pub fn open_game(address: Str = "/") -> BrowserTab {
  tab = open_tab(address)
  tab.set_frame_rate(20)
  tab
}

pub fn open_on_touch_screen(address: Str = "/") -> BrowserTab {
  tab = open_blank_tab()
  tab.add_touch_screen()
  tab.visit(address)
  tab.set_frame_rate(20)
  tab
}

// How long to hold the lid to be safely inside the time that gives this many ladlefuls.
pub fn time_for(ladlefuls: Int) -> Duration { 200ms * ladlefuls - 50ms }

pub fn pour(tab: BrowserTab, ladlefuls: Int) {
  tab.key_down("space")
  wait(time_for(ladlefuls))
  tab.key_up("space")
}

// What's in the pot, the pours so far, and the state of the library.
pub fn figures(tab: BrowserTab) -> List<Text> { tab.texts(css(".figures dd")) }

pub fn orders(tab: BrowserTab) -> List<Text> { tab.texts(css(".orders li")) }

// This is empty until the supper is over.
pub fn verdict_shown(tab: BrowserTab) -> List<Text> { tab.texts(css("#verdict")) }

pub fn tab_of(night: Day) -> Text { "[role=tab]:nth-child({Int(night) + 1})" }

pub const guests_tab = "[role=tab]:last-child"

// How the seven nights' tabs are read out, such as "Monday, 3 stars".
pub fn week_of_stars(tab: BrowserTab) -> List<Text> {
  tab.texts(css("[role=tab]:not({guests_tab}) .sr-only"))
}

// How the Guests tab is read out, such as "Guests, 3 stars".
pub fn guests_stars(tab: BrowserTab) -> Text { tab.name_of(css(guests_tab)) }

// The stars that are lit on one tab.
pub fn lit_stars(tab: BrowserTab, night_tab: Str) -> Text {
  tab.texts(css("{night_tab} .stars b"))[0]
}

pub fn first_two_nights(tab: BrowserTab) -> List<Text> { week_of_stars(tab)[..2] }

// The color that a canvas has at a point, which is given in the picture's own units.
pub fn color_in_picture(tab: BrowserTab, point: Point, canvas: Str = "#action") -> TestColor {
  box = tab.bounding_box(css(canvas))
  scale = min(box.width / 1000.0, box.height / 1060.0)
  x = box.width / 2.0 + (point.x - 500.0) * scale
  tab.color_at(css(canvas), x, box.height / 2.0 + (point.y - 530.0) * scale)
}

// The color at the edge of the count that's drawn for a place, clear of its digits.
pub fn count_color(tab: BrowserTab, place: Place) -> TestColor {
  color_in_picture(tab, count_spot(place) + at(0.0, -14.0))
}

// The faint glow around a surge has the same hue, and doesn't count.
pub fn is_soup(color: TestColor) -> Bool {
  color.a >= 80 and color.g > 170 and color.g - color.b > 100 and color.g - color.r > 40
}

pub fn choose(tab: BrowserTab, night: Day) { tab.click(css(tab_of(night))) }

pub fn choose_guests(tab: BrowserTab) { tab.click(css(guests_tab)) }

// The story's heading, as it's read out.
pub fn title(tab: BrowserTab) -> Text { tab.name_of(css(".story h2")) }

// Pours each size in turn, and lets the stairs clear after each.
pub fn serve(tab: BrowserTab, sizes: [Int]) {
  for size in sizes {
    pour(tab, size)

    // This is as few frames as the game can have without slowing down.
    tab.set_frame_rate(10)
    wait(10s)
    tab.set_frame_rate(20)
  }
}

// These pours use up Monday's pot, and leave its lodgers hungry.
pub const whole_pot: List<Int> = [14, 14, 8]

// Pours them with no pauses, and stops as the last leaves the cauldron.
pub fn empty_the_pot(tab: BrowserTab) {
  for size in whole_pot { pour(tab, size) }
}

// Lets the stairs clear between pours, but waits only half a second after the last.
pub fn serve_until_soon(tab: BrowserTab, sizes: [Int]) {
  serve(tab, sizes[..sizes.size - 1])
  pour(tab, sizes[sizes.size - 1])
  wait(500ms)
}

pub fn recipe_steps(tab: BrowserTab) -> List<Text> { tab.texts(css(".recipe li")) }

// The size of each column that the recipe marks, with what's written under it.
pub fn marks(tab: BrowserTab) -> List<Text> {
  tags = tab.texts(css(".gauge .tag"))
  sizes = tab.texts(css(".gauge .marked .size"))
  List.filled_by(sizes.size, i => "{sizes[i]} {tags[i]}")
}

// Does as the recipe on the page says, and stops as the last pour leaves the cauldron.
pub fn follow_recipe(tab: BrowserTab, pause: Duration = 0s) {
  for at, step in recipe_steps(tab) {
    if at > 0 { let_stairs_clear(tab) }
    for i, size in step.words().list().filter_map(word => word.to_int()) {
      if i > 0 { wait(pause) }
      pour(tab, size)
    }
  }
}

pub fn has_soup_on_stairs(tab: BrowserTab) -> Bool {
  tab.is_visible("If you wait for the stairs to clear")
}

pub fn let_stairs_clear(tab: BrowserTab) {
  tab.set_frame_rate(10)
  expect becomes_true(15s, () => not has_soup_on_stairs(tab))
  tab.set_frame_rate(20)
}

pub const number_field = "Guest night’s number"

pub fn go_to_guest(tab: BrowserTab, typed: Str) {
  tab.type(number_field, typed)
  tab.press_in(number_field, "enter")
}
