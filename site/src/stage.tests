import test_tabs { BrowserTab, TestColor, wait }
import ./art/layout
import ./art/point { Point, along, at }
import ./rules/guests
import ./player {
  choose, color_in_picture, count_color, go_to_guest, is_soup, open_game, pour, time_for,
}

with test_tabs

const toad_green = TestColor { r: 0x6f, g: 0xd6, b: 0x6f, a: 255 }
const library_red = TestColor { r: 0xff, g: 0x4d, b: 0x4d, a: 255 }
const moat_blue = TestColor { r: 0x78, g: 0xa5, b: 0xf0, a: 255 }
const soup_green = TestColor { r: 0xa6, g: 0xf0, b: 0x4a, a: 255 }

test "while the lid is held, the tower marks where letting go would send the soup" {
  tab = open_game()
  tab.key_down("space")
  wait(time_for(6))
  expect count_color(tab, :bowl(:toad)) == toad_green
  expect count_color(tab, :library(:hedgehog)) != library_red
  expect is_soup(color_in_picture(tab, at(440.0, 561.0)))

  wait(1200ms)
  expect count_color(tab, :bowl(:toad)) != toad_green
  expect count_color(tab, :library(:hedgehog)) == library_red
  expect not is_soup(color_in_picture(tab, at(440.0, 561.0)))
}

// The color of the third dot along a way. With reduced motion, the dots stand still.
fn dot_color(tab: BrowserTab, way: [Point]) -> TestColor {
  color_in_picture(tab, along(way, 28.5) - at(0.0, 9.0))
}

test "the way is green down the stairs, red into the library and blue into the moat" {
  set_time_limit(2m)
  tab = open_game()
  tab.set_reduced_motion(true)
  tab.resize(1600, 1060)
  tab.key_down("space")
  wait(time_for(12))
  expect tab.is_visible("It’s rattling! Pour 12")
  expect dot_color(tab, layout.track(:skeleton)) == soup_green
  expect dot_color(tab, layout.library_fall(:hedgehog)) == library_red
  expect dot_color(tab, layout.drain(:skeleton)) == moat_blue
  expect count_color(tab, :library(:hedgehog)) == library_red
  expect count_color(tab, :moat(:skeleton)) == moat_blue
}

test "a surge is drawn where it has got to" {
  tab = open_game()
  pour(tab, 10)

  // Ten ladlefuls take 105 ticks to reach the cat's edge, and cover about 6 units in each.
  on_landing = at(490.0, 463.0)
  wait(1500ms)
  expect not is_soup(color_in_picture(tab, on_landing))
  wait(650ms)
  expect is_soup(color_in_picture(tab, on_landing))
}

test "soup that reaches the library leaves a stain there" {
  tab = open_game()
  first_blot = at(500.0, 884.0)
  pour(tab, 12)
  wait(6s)
  expect is_soup(color_in_picture(tab, first_blot))
  tab.reload()
  wait(100ms)
  expect not is_soup(color_in_picture(tab, first_blot))
}

test "the rattle is marked in the picture, even for someone who asks for less motion" {
  tab = open_game()
  tab.set_reduced_motion(true)
  mark = at(420.0, 173.0)
  orange = TestColor { r: 0xff, g: 0xab, b: 0x3d, a: 255 }
  tab.key_down("space")
  wait(time_for(11))
  expect color_in_picture(tab, mark) != orange
  wait(200ms)
  expect color_in_picture(tab, mark) == orange
}

test "Saturday's higher lips are drawn as taller curbs" {
  tab = open_game()
  above_usual_curb = at(515.0, 457.0)
  brass = TestColor { r: 0xe8, g: 0xb9, b: 0x4f, a: 255 }
  wait(100ms)
  expect color_in_picture(tab, above_usual_curb, canvas: "#backdrop") != brass
  choose(tab, :saturday)
  wait(100ms)
  expect color_in_picture(tab, above_usual_curb, canvas: "#backdrop") == brass
}

test "each guest night's own curb and plank are drawn at the cat's landing" {
  tab = open_game(address: "/?guest=999")
  brass = TestColor { r: 0xe8, g: 0xb9, b: 0x4f, a: 255 }
  var seen = Set<(Bool, Bool)>()
  for number in 1..=12 {
    shape = guests.night_for(number).altered_shapes[0] else panic("a guest has its own landings")
    go_to_guest(tab, "{number}")
    wait(100ms)
    has_tall_curb = color_in_picture(tab, at(515.0, 457.0), canvas: "#backdrop") == brass
    has_long_plank = color_in_picture(tab, at(553.0, 484.0), canvas: "#backdrop") == brass
    expect (number, has_tall_curb, has_long_plank) == (number, shape.lip == 3, shape.gap <= 580)
    seen.add((has_tall_curb, has_long_plank))
  }

  expect seen.size == 4
}
