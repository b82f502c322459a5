// The tower itself, cut away to show the inside.
import browser
import ../rules/tower { Landing }
import ./layout { attic_floor, lodger_spot }
import ./shapes { Pen, block, disc, fill, glow, placed, stroke }
import ./point { at, scatter }

const walls = "M 328 128 H 652 V 440 Q 668 488 730 494 H 812 V 560 H 972 V 738 Q 930 790 822 806"
  + " L 812 982 H 188 L 178 826 Q 70 810 28 758 V 580 H 188 V 510 H 260 Q 318 500 328 440 Z"

const windows = [at(500.0, 660.0), at(232.0, 790.0), at(768.0, 790.0)]

const stone = "#6a5f8c"
const slate = "#43307a"
const slate_shine = "#5a43a0"

pub fn draw(pen: Pen) {
  draw_lean_tos(pen)
  draw_walls(pen)
  draw_inside(pen)
  for spot in windows { placed(pen, spot, () => draw_window(pen)) }
  draw_roofs(pen)
  block(pen, at(440.0, attic_floor), 212.0, 12.0, "#8b5e3c")
  block(pen, at(328.0, attic_floor), 36.0, 12.0, "#8b5e3c")
}

fn draw_walls(pen: Pen) {
  stroke(pen, walls, 30.0, "#191330")
  stroke(pen, walls, 24.0, stone)

  // Short dashes across the wall look like the joints between its stones.
  pen.save()
  pen.set_line_dash([2, 26])
  pen.line_cap = :butt
  pen.stroke_style = "#4d4470"
  pen.stroke(Path2D(walls))
  pen.restore()
}

fn draw_window(pen: Pen) {
  arch = "M -20 30 V -10 Q -20 -30 0 -42 Q 20 -30 20 -10 V 30 Z"
  fill(pen, arch, "#2a2866")
  disc(pen, at(-9.0, -14.0), 1.6, "#fff4dc")
  disc(pen, at(10.0, 14.0), 1.2, "#fff4dc")
  stroke(pen, "{arch} M 0 -42 V 30 M -20 0 H 20", 4.0, "#4d4470")
}

fn draw_lean_tos(pen: Pen) {
  fill(pen, "M 158 506 Q 270 470 322 370 V 510 Z", slate_shine)
  fill(pen, "M 842 490 Q 720 456 658 360 V 494 Z", slate)
}

fn draw_inside(pen: Pen) {
  pen.save()
  pen.clip(Path2D(walls))
  fill(pen, walls, "#231a35")
  for row in 0..40 {
    for column in 0..22 {
      shade = 0.012 + 0.035 * scatter(row * 22 + column)
      corner = at(F64(column * 48 - row % 2 * 24), F64(120 + row * 22))
      block(pen, corner, 45.0, 19.0, "rgb(220 200 255 / {shade})", rounding: 3.0)
    }
  }

  for landing in Landing.all {
    glow(pen, lodger_spot(landing) - at(0.0, 30.0), 125.0, "255 176 96", 0.24)
  }

  pen.restore()
}

fn draw_roofs(pen: Pen) {
  // The main roof is a witch's hat, with a band and a buckle.
  fill(pen, "M 362 118 Q 440 70 474 20 Q 510 -2 590 26 Q 536 24 530 40 Q 560 84 618 118 Z", slate)
  fill(pen, "M 362 118 Q 440 70 474 20 Q 486 12 500 12 Q 470 80 430 118 Z", slate_shine)
  fill(pen, "M 398 93 Q 490 84 584 94 L 618 118 H 362 Z", "#d9823b")
  stroke(pen, "M 476 91 h 28 v 19 h -28 z", 5.0, "#ffd76a")
  fill(pen, "M 262 134 Q 330 106 490 108 Q 650 106 718 134 Q 490 124 262 134 Z", slate_shine)
  disc(pen, at(592.0, 27.0), 6.0, "#ffd76a")

  draw_turret_roof(pen, 100.0, 578.0)
  draw_turret_roof(pen, 900.0, 558.0)
}

fn draw_turret_roof(pen: Pen, x: F64, y: F64) {
  fill(pen, "M {x - 96.0} {y} q 66 -40 96 -140 q 30 100 96 140 z", slate)
  fill(pen, "M {x - 96.0} {y} q 66 -40 96 -140 q -8 90 -40 140 z", slate_shine)
  stroke(pen, "M {x} {y - 136.0} v -34", 3.0, stone)
  fill(pen, "M {x} {y - 172.0} q 18 2 40 12 q -22 4 -40 10 z", "#d9823b")
}
