// Puts the picture together, and fits it to a canvas of any size.
import browser
import ../rules/night { Night }
import ../rules/stairway { Place }
import ../rules/supper { Supper }
import ../rules/tower { Landing }
import ./bowls
import ./building
import ./cauldron
import ./layout
import ./library
import ./lodgers
import ./shapes { Pen }
import ./sky
import ./soup
import ./splashes { Splash }
import ./stairs
import ./trails

// Sets the pen so that the whole tower is in view, centered, at the largest size that fits.
fn fit(pen: Pen) {
  (width, height) = (F64(pen.canvas.width), F64(pen.canvas.height))
  scale = min(width / layout.width, height / layout.height)
  (left, top) = ((width - layout.width * scale) / 2.0, (height - layout.height * scale) / 2.0)
  pen.set_transform(scale, 0, 0, scale, left, top)
}

// Everything that stays still for the whole of a night.
pub fn draw_backdrop(pen: Pen, night: Night) {
  fit(pen)
  sky.draw(pen)
  building.draw(pen)
  library.draw(pen)
  stairs.draw(pen, night)
}

// What one frame shows. `coming` has a place for each ladleful that's forecast to land, and
// `traced` for each one that's being looked back on. `seconds` only drives ornaments, such as the
// flames.
pub data Frame {
  supper: Supper,
  coming: List<Place>,
  traced: List<Place>,
  splashes: List<Splash>,
  tick_fraction: F64,
  seconds: F64,
}

// Everything that moves, on a clear canvas that lies over the backdrop.
pub fn draw_frame(pen: Pen, frame: Frame) {
  pen.reset_transform()
  pen.clear_rect(0, 0, pen.canvas.width, pen.canvas.height)
  fit(pen)
  splashes.draw_stains(pen, frame.supper.stairway)
  if frame.supper.lid.is_down() { trails.draw_ribbons(pen, frame.coming, 50.0 * frame.seconds) }
  trails.draw_ribbons(pen, frame.traced, 50.0 * frame.seconds)
  cauldron.draw(pen, frame.supper, frame.seconds)
  for landing in Landing.all {
    lodgers.draw(pen, landing, mood(frame, landing), frame.seconds)
    bowls.draw(pen, frame.supper, landing)
  }

  for surge in frame.supper.stairway.surges {
    soup.draw_surge(pen, surge, frame.tick_fraction, frame.seconds)
  }

  trails.draw_counts(pen, frame.coming, "+")
  trails.draw_counts(pen, frame.traced, "")
  for splash in frame.splashes { splashes.draw(pen, splash) }
}

fn mood(frame: Frame, landing: Landing) -> lodgers.Mood {
  supper = frame.supper
  if supper.night().appetite(landing) == 0 { return :asleep }
  if supper.still_wants(landing) == 0 { return :fed }
  if frame.coming.has(:bowl(landing)) { :eager } else { :hungry }
}
