// Brief effects, and the stains that last. The rules have already counted the soup that these show.
import browser
import math { tau }
import ../rules/stairway { Place, Stairway }
import ./colors { soup_color, soup_rgb }
import ./layout
import ./point { Point, along, at, length_of, scatter }
import ./shapes { Pen, disc, ink, line, oval, write }
import ./soup { draw_ladleful }

// The number in `drop` is the ladleful's turn among those that fall together.
pub type Kind = drop(Place, Size) | sparkle(Point) | shout(Text, Point)

// `age` is in seconds.
pub data Splash { kind: Kind, age: F64 = 0.0 }

pub const lifetime = 2.0

pub fn draw(pen: Pen, splash: Splash) {
  match splash.kind {
    :drop(place, turn) => draw_drop(pen, place, turn, splash.age)
    :sparkle(center) => draw_burst(pen, center, 75.0, splash.age / 0.8, "255 215 106")
    :shout(words, center) => draw_shout(pen, words, center, splash.age / 1.3)
  }
}

fn draw_drop(pen: Pen, place: Place, turn: Size, age: F64) {
  way = match place {
    :bowl(landing) => layout.arc(layout.flight(landing).edge(), layout.bowl_spot(landing), 34.0)
    :library(landing) => layout.library_fall(landing)
    :moat(landing) => layout.drain(landing)
    :rafters => layout.arc(layout.cauldron_mouth, rafter_spot(turn), 40.0)
  }

  // The ladlefuls fall one after another, except in a blast.
  delay = if place == :rafters { 0.0 } else { 0.05 * F64(turn) }
  fallen = max(age - delay, 0.0) / (0.25 + length_of(way) / 900.0)
  if fallen < 1.0 {
    draw_ladleful(pen, along(way, length_of(way) * fallen) - at(0.0, 6.0))
  } else {
    draw_burst(pen, way[way.size - 1], 30.0, (fallen - 1.0) * 1.3, soup_rgb)
  }
}

// `progress` runs from 0 to 1, here and below, and nothing is drawn after that.
fn draw_burst(pen: Pen, center: Point, reach: F64, progress: F64, rgb: Str) {
  if progress >= 1.0 { return }
  for spark in 0..10 {
    angle = tau * F64(spark) / 10.0
    spot = center + at(angle.cos(), angle.sin()) * (reach * progress.sqrt())
    disc(pen, spot, 1.0 + 4.0 * (1.0 - progress), "rgb({rgb} / {1.0 - progress})")
  }
}

fn draw_shout(pen: Pen, words: Str, center: Point, progress: F64) {
  if progress >= 1.0 { return }
  spot = center - at(0.0, 58.0 + 30.0 * progress)
  pen.save()
  pen.global_alpha = min(4.0 * (1.0 - progress), 1.0)
  write(pen, words, spot + at(2.0, 3.0), 30.0, ink)
  write(pen, words, spot, 30.0, "#ffd76a")
  pen.restore()
}

fn rafter_spot(ladleful: Int) -> Point {
  at(342.0 + 296.0 * (F64(ladleful) * 0.618).floor_mod(1.0), 132.0)
}

// A blot for each ladleful in the library, and a drip for each one on the rafters.
pub fn draw_stains(pen: Pen, stairway: Stairway) {
  for blot in 0..stairway.in_library() {
    spot =
      at(420.0 + 160.0 * (0.5 + F64(blot) * 0.618).floor_mod(1.0), 884.0 + 54.0 * scatter(blot))
    oval(pen, spot, 15.0, 9.0, soup_color)
    line(pen, [spot + at(-6.0, 0.0), spot + at(-6.0, 22.0)], 6.0, soup_color)
    line(pen, [spot + at(6.0, 0.0), spot + at(6.0, 13.0)], 5.0, soup_color)
  }

  for drip in 0..stairway.amount_at(:rafters) {
    spot = rafter_spot(drip)
    oval(pen, spot, 11.0, 4.0, soup_color)
    line(pen, [spot, spot + at(0.0, 6.0 + 14.0 * scatter(drip))], 5.0, soup_color)
  }
}
