// Puts the picture together, and fits it to a canvas of any size.
import browser
import ../rules/night { Night }
import ../rules/supper { Supper }
import ./building
import ./cauldron
import ./layout
import ./library
import ./shapes { Pen }
import ./sky
import ./soup
import ./stairs

// Sets the pen so that the whole tower is in view, centered, at the largest size that fits.
fn fit(pen: Pen) {
  (width, height) = (F64(pen.canvas.width), F64(pen.canvas.height))
  scale = min(width / layout.width, height / layout.height)
  (left, top) = ((width - layout.width * scale) / 2.0, (height - layout.height * scale) / 2.0)
  pen.set_transform(scale, 0, 0, scale, left, top)
}

// Everything that stays still for the whole of a night.
pub fn draw_backdrop(pen: Pen, night: Night) {
  fit(pen)
  sky.draw(pen)
  building.draw(pen)
  library.draw(pen)
  stairs.draw(pen, night)
}

// What one frame shows. `seconds` only drives ornaments, such as the flames.
pub data Frame { supper: Supper, tick_fraction: F64, seconds: F64 }

// Everything that moves, on a clear canvas that lies over the backdrop.
pub fn draw_frame(pen: Pen, frame: Frame) {
  pen.reset()
  fit(pen)
  cauldron.draw(pen, frame.supper, frame.seconds)
  for surge in frame.supper.stairway.surges {
    soup.draw_surge(pen, surge, frame.tick_fraction, frame.seconds)
  }
}
