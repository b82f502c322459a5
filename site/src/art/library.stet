// The library on the ground floor, which is open to the stairwell above.
import browser
import ./shapes { Pen, block, fill, glow, stroke, write }
import ./point { at, scatter }

const room = "M 476 766 V 812 Q 470 846 384 900 V 982 H 616 V 900 Q 530 846 524 812 V 766"
const spines = ["#c2504a", "#3f7fa6", "#d9a441", "#5b9466", "#8e5ba6", "#e6d5b0"]

pub fn draw(pen: Pen) {
  fill(pen, room, "#3d2230")
  pen.save()
  pen.clip(Path2D(room))
  glow(pen, at(500.0, 910.0), 150.0, "255 190 110", 0.35)
  for shelf, floor in [880.0, 918.0, 956.0] { draw_shelf(pen, floor, shelf * 100) }
  pen.restore()

  stroke(pen, room, 7.0, "#6a5f8c")
  block(pen, at(388.0, 958.0), 224.0, 26.0, "#4a2c22")
  write(pen, "LIBRARY", at(500.0, 972.0), 19.0, "#ffd76a")
}

fn draw_shelf(pen: Pen, floor: F64, seed: Int) {
  var x = 388.0, book = seed
  while x < 612.0 {
    (thick, tall) = (7.0 + 6.0 * scatter(book), 21.0 + 10.0 * scatter(book + 40))
    color = spines[(scatter(book + 7) * F64(spines.size)).to_int_clamped(0, spines.size - 1)]
    block(pen, at(x, floor - tall), thick, tall, color, rounding: 1.5)
    block(pen, at(x, floor - tall + 5.0), thick, 2.0, "rgb(255 240 200 / 0.5)")
    x += thick + 1.0
    book += 1
  }

  block(pen, at(384.0, floor), 232.0, 5.0, "#8b5e3c")
}
