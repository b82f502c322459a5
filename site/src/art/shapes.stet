// Short ways to draw the few kinds of shape that the picture is made of.
import browser
import math { tau }
import ./point { Point }

pub type Pen = CanvasRenderingContext2D

pub const ink = "#1a1226"
pub const cream = "#fff4dc"

pub fn oval(pen: Pen, center: Point, across: F64, down: F64, color: Str) {
  pen.fill_style = color
  pen.begin_path()
  pen.ellipse(center.x, center.y, across, down, 0, 0, tau)
  pen.fill()
}

pub fn disc(pen: Pen, center: Point, radius: F64, color: Str) {
  oval(pen, center, radius, radius, color)
}

pub fn block(pen: Pen, corner: Point, width: F64, height: F64, color: Str, rounding: F64 = 0.0) {
  pen.fill_style = color
  pen.begin_path()
  pen.round_rect(corner.x, corner.y, width, height, rounding)
  pen.fill()
}

// `outline` is a path in SVG's notation.
pub fn fill(pen: Pen, outline: Str, color: Str) {
  pen.fill_style = color
  pen.fill(Path2D(outline))
}

pub fn stroke(pen: Pen, outline: Str, width: F64, color: Str) {
  set_stroke(pen, width, color)
  pen.stroke(Path2D(outline))
}

pub fn line(pen: Pen, points: [Point], width: F64, color: Str) {
  set_stroke(pen, width, color)
  pen.begin_path()
  for point in points { pen.line_to(point.x, point.y) }
  pen.stroke()
}

fn set_stroke(pen: Pen, width: F64, color: Str) {
  pen.line_width = width
  pen.line_cap = :round
  pen.line_join = :round
  pen.stroke_style = color
}

// A pool of light. `rgb` is three numbers with spaces between them.
pub fn glow(pen: Pen, center: Point, radius: F64, rgb: Str, strength: F64) {
  light = pen.create_radial_gradient(center.x, center.y, 0, center.x, center.y, radius)
  light.add_color_stop(0, "rgb({rgb} / {strength})")
  light.add_color_stop(1, "rgb({rgb} / 0)")
  pen.fill_style = light
  pen.fill_rect(center.x - radius, center.y - radius, 2.0 * radius, 2.0 * radius)
}

pub fn write(pen: Pen, words: Str, center: Point, size: F64, color: Str) {
  pen.font = "700 {size}px system-ui, sans-serif"
  pen.text_align = :center
  pen.text_baseline = :middle
  pen.fill_style = color
  pen.fill_text(words, center.x, center.y)
}

// Draws with the origin moved, and puts the pen back as it was afterward.
pub fn placed(pen: Pen, origin: Point, draw: fn()) {
  pen.save()
  pen.translate(origin.x, origin.y)
  draw()
  pen.restore()
}
