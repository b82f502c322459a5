// The bowl that hangs below each landing, with its count.
import browser
import ../rules/supper { Supper }
import ../rules/tower { Landing }
import ./colors { lodger_color, soup_color, soup_rgb }
import ./layout { bowl_spot }
import ./point { at }
import ./shapes { Pen, block, fill, glow, ink, placed, stroke, write }

const outline = "M -42 0 H 42 Q 42 36 16 38 H -16 Q -42 36 -42 0 Z"
const depth = 38.0

pub fn draw(pen: Pen, supper: Supper, landing: Landing) {
  (served, wanted) = (supper.served(landing), supper.night().appetite(landing))
  if wanted == 0 { return }

  placed(pen, bowl_spot(landing), () => {
    if served == wanted { glow(pen, at(0.0, 16.0), 70.0, soup_rgb, 0.35) }
    stroke(pen, "M -34 0 l 8 -10 M 34 0 l -8 -10", 2.5, "#b3acd6")
    fill(pen, outline, "#efe6f7")
    draw_level(pen, F64(served) / F64(wanted))
    stroke(pen, outline, 5.0, lodger_color(landing))
    write(pen, label(supper, landing), at(0.0, 18.0), if wanted > 9 { 21.0 } else { 25.0 }, ink)
  })
}

pub fn label(supper: Supper, landing: Landing) -> Text {
  "{supper.served(landing)}/{supper.night().appetite(landing)}"
}

fn draw_level(pen: Pen, fullness: F64) {
  pen.save()
  pen.clip(Path2D(outline))
  block(pen, at(-42.0, depth * (1.0 - fullness)), 84.0, depth, soup_color)
  pen.restore()
}
