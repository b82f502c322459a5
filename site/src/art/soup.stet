// Soup on the move. Every ladleful is drawn as one blob, so a surge's size can be counted.
import ../rules/surge { Surge }
import ./layout
import ./point { Point, at }
import ./shapes { Pen, disc, glow, line }

pub const green = "#a6f04a"
const deep_green = "#5cb531"
const ladleful_radius = 8.0

pub fn draw_ladleful(pen: Pen, center: Point) {
  disc(pen, center, ladleful_radius + 1.5, deep_green)
  disc(pen, center - at(0.0, 0.5), ladleful_radius, green)
  disc(pen, center - at(2.5, 3.5), 2.2, "#f2ffd0")
}

// `tick_fraction` is how much of the next tick has gone by.
pub fn draw_surge(pen: Pen, surge: Surge, tick_fraction: F64, seconds: F64) {
  distance = F64(surge.distance) + F64(surge.speed) * tick_fraction
  spot = layout.point_on(surge.staircase, distance / F64(surge.staircase.length), _)

  // A deeper surge stands taller, and a faster one leaves a longer wake.
  rows = min(1 + surge.depth() / 4, 4)
  wake = F64(surge.depth().ceil_div(rows)) * 11.0 + F64(surge.speed) / 16.0
  glow(pen, spot(12.0), 36.0 + 3.0 * F64(surge.depth()), "166 240 74", 0.3)
  line(pen, List.filled_by(12, i => spot(wake * F64(i) / 11.0) - at(0.0, 3.0)), 6.0, deep_green)

  for ladleful in reverse 0..surge.depth() {
    (column, row) = (F64(ladleful / rows), F64(ladleful % rows))
    bob = 1.5 * (seconds * 14.0 + F64(ladleful) * 1.9).sin()
    rise = ladleful_radius + row * max(11.0 - 1.5 * column, 4.0) + bob
    draw_ladleful(pen, spot(12.0 * column + 3.0 * row) - at(0.0, rise))
  }
}
