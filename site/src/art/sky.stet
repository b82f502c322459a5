// The night outside the tower. It runs well past the picture's edges, to fill any window.
import browser
import ./layout { ground }
import ./shapes { Pen, block, disc, fill, glow, oval }
import ./point { at, scatter }

const overhang = 1500.0
const full_width = layout.width + 2.0 * overhang

pub fn draw(pen: Pen) {
  dusk = pen.create_linear_gradient(0, 0, 0, ground)
  dusk.add_color_stop(0, "#0f0d29")
  dusk.add_color_stop(0.6, "#27204f")
  dusk.add_color_stop(1, "#57356a")
  pen.fill_style = dusk
  pen.fill_rect(-overhang, -overhang, full_width, overhang + ground)

  draw_stars(pen)
  draw_moon(pen)
  draw_forest(pen, "#2c2150", 150.0, 1)
  draw_forest(pen, "#1b1638", 85.0, 500)
  draw_moat(pen)
}

fn draw_stars(pen: Pen) {
  for star in 0..700 {
    spot = at(scatter(star) * full_width - overhang, scatter(star + 1000) * 1100.0 - 350.0)
    brightness = scatter(star + 2000)
    disc(pen, spot, 0.8 + 1.5 * brightness, "rgb(255 244 220 / {0.15 + 0.6 * brightness})")
  }
}

fn draw_moon(pen: Pen) {
  moon = at(165.0, 190.0)
  glow(pen, moon, 260.0, "255 236 190", 0.22)
  disc(pen, moon, 62.0, "#fbefcf")
  disc(pen, moon + at(-20.0, -16.0), 13.0, "#ecdcb4")
  disc(pen, moon + at(22.0, 14.0), 17.0, "#ecdcb4")
  disc(pen, moon + at(-14.0, 32.0), 7.0, "#ecdcb4")
}

fn draw_forest(pen: Pen, color: Str, tallest: F64, seed: Int) {
  for tree in 0..120 {
    x = -overhang + full_width * (F64(tree) + scatter(seed + tree)) / 120.0
    tall = tallest * (0.55 + 0.45 * scatter(seed + tree + 200))
    fill(pen, "M {x - 32.0} {ground} l 32 {-tall} l 32 {tall} z", color)
  }
}

fn draw_moat(pen: Pen) {
  block(pen, at(-overhang, ground), full_width, overhang, "#12203c")
  for ripple in 0..160 {
    spot = at(scatter(ripple + 50) * full_width - overhang, ground + 8.0 + scatter(ripple) * 200.0)
    oval(pen, spot, 14.0 + 30.0 * scatter(ripple + 300), 1.4, "#2b4370")
  }

  fill(pen, "M 140 1010 q 6 -26 40 -30 H 820 q 34 4 40 30 q -360 16 -720 0 z", "#2a2540")
}
