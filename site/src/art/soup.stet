// Soup on the move. Every ladleful is drawn as one blob, so a surge's size can be counted.
import ../rules/surge { Surge }
import ./colors { soup_color, soup_rgb }
import ./layout
import ./point { Point, at }
import ./shapes { Pen, disc, glow, line }

const deep_green = "#5cb531"
const ladleful_radius = 9.0
const spacing = 14.0

pub fn draw_ladleful(pen: Pen, center: Point) { draw_heap(pen, [center]) }

// The ladlefuls run together into one shape, and each keeps its own gleam.
fn draw_heap(pen: Pen, centers: [Point]) {
  for center in centers {
    disc(pen, center + at(0.0, 1.0), ladleful_radius + 2.0, deep_green)
  }

  for center in centers { disc(pen, center, ladleful_radius, soup_color) }
  for center in centers { disc(pen, center - at(2.0, 3.0), 2.4, "#f7ffe0") }
}

// `tick_fraction` is how much of the next tick has gone by.
pub fn draw_surge(pen: Pen, surge: Surge, tick_fraction: F64, seconds: F64) {
  distance = F64(surge.distance) + F64(surge.speed) * tick_fraction
  spot = layout.point_on(surge.staircase, distance / F64(surge.staircase.length), _)

  // A deeper surge stands taller, and a faster one leaves a longer wake.
  rows = min(1 + surge.depth() / 5, 3)
  columns = F64(surge.depth().ceil_div(rows))
  wake = columns * spacing + F64(surge.speed) / 14.0
  glow(pen, spot(columns * 4.0), 38.0 + 3.0 * F64(surge.depth()), soup_rgb, 0.3)
  for (reach, thickness) in [(1.0, 3.0), (0.8, 8.0)] {
    line(
      pen,
      List.filled_by(14, i => spot(wake * reach * F64(i) / 13.0) - at(0.0, 4.0)),
      thickness,
      deep_green,
    )
  }

  // The wave is at its full height in front, and tapers toward its tail.
  draw_heap(pen, List.filled_by(surge.depth(), ladleful => {
    (column, row) = (F64(ladleful / rows), F64(ladleful % rows))
    bob = 1.6 * (seconds * 14.0 + F64(ladleful) * 1.9).sin()
    rise = ladleful_radius + 12.0 * row * (1.0 - 0.8 * column / columns) + bob
    spot(spacing * column + 5.0 * row) - at(0.0, rise)
  }))
}
