// The attic: the fire, the cauldron with its lid, and the witch who leans on it.
import browser
import math { pi }
import ../rules/lid { Lid, flight_ticks }
import ../rules/supper { Supper }
import ./colors { soup_color, soup_rgb }
import ./layout { attic_floor, cauldron_mouth }
import ./point { Point, at, scatter }
import ./shapes { Pen, block, cream, disc, fill, glow, ink, oval, placed, stroke, write }
import ./soup { draw_ladleful }

const iron = "#3b3650"
const iron_shine = "#6f6890"
const skin = "#f2c9a0"
const robe = "#7a4fd0"
const trim = "#9468ee"
const warning = "#ffab3d"

pub fn draw(pen: Pen, supper: Supper, seconds: F64) {
  lid = lid_pose(supper, seconds)
  placed(pen, cauldron_mouth, () => {
    glow(pen, at(0.0, 50.0), 110.0, "255 140 50", 0.4 + 0.05 * (seconds * 9.0).sin())
    draw_froth(pen, supper, seconds)
    if supper.lid is :rattling(_) { draw_rattle_marks(pen, seconds) }
    draw_pot(pen, supper.pot - supper.froth())
    draw_fire(pen, seconds)
    draw_lid(pen, lid)
    draw_witch(pen, supper.lid, lid, seconds)
  })
}

// The lid's place is measured from the cauldron's mouth.
data Pose { place: Point, tilt: F64 }

fn lid_pose(supper: Supper, seconds: F64) -> Pose {
  lift = at(0.0, -1.1 * F64(supper.froth()))
  match supper.lid {
    :resting => Pose { place: at(3.0, -7.0 - (seconds * 3.0).sin()), tilt: 0.13 }
    :held(_) => Pose { place: lift, tilt: 0.0 }
    :rattling(_) => Pose {
      place: lift + at(4.0 * (seconds * 47.0).sin(), -3.0 * (seconds * 61.0).sin().abs()),
      tilt: 0.14 * (seconds * 39.0).sin(),
    }
    :off(ticks) => {
      flown = F64(ticks) / F64(flight_ticks)
      Pose {
        place: at(0.0, 0.0).thrown_toward(at(3.0, -7.0), 160.0, flown),
        tilt: 6.0 * pi * flown,
      }
    }
  }
}

// Each ladleful of froth bulges out from under the lid.
fn draw_froth(pen: Pen, supper: Supper, seconds: F64) {
  if supper.pot == 0 { return }
  glow(pen, at(0.0, -6.0), 60.0 + 4.0 * F64(supper.froth()), soup_rgb, 0.35)
  oval(pen, at(0.0, -1.0), 42.0, 5.0, soup_color)
  for bubble in 0..supper.froth() {
    across = (F64(bubble) * 0.618).floor_mod(1.0) * 96.0 - 48.0
    draw_ladleful(pen, at(across, -3.0 - F64(bubble) * 0.7 + (seconds * 11.0 + across).sin()))
  }

  if supper.lid != :resting { return }
  for puff in 0..5 {
    risen = (seconds * 0.45 + F64(puff) / 5.0).floor_mod(1.0)
    spot = at(-40.0 - 46.0 * risen * scatter(puff + 3), -10.0 - 44.0 * risen)
    disc(pen, spot, 3.0 + 7.0 * risen, "rgb(190 245 120 / {0.45 * (1.0 - risen)})")
  }
}

fn draw_pot(pen: Pen, ladlefuls: Int) {
  stroke(pen, "M -30 52 l -9 18 M 30 52 l 9 18", 7.0, iron)
  fill(pen, "M -42 4 C -68 30 -46 62 0 62 C 46 62 68 30 42 4 Z", iron)
  stroke(pen, "M -39 18 q -6 14 4 26", 4.0, iron_shine)
  block(pen, at(-50.0, 0.0), 100.0, 9.0, iron_shine, rounding: 4.5)
  write(pen, "{ladlefuls}", at(0.0, 31.0), 27.0, cream)
}

fn draw_fire(pen: Pen, seconds: F64) {
  floor = attic_floor - cauldron_mouth.y
  for flame in 0..5 {
    x = F64(flame) * 12.0 - 24.0
    tall = 19.0 + 5.0 * (seconds * 10.0 + F64(flame) * 2.3).sin()
    fill(pen, "M {x - 9.0} {floor} q -2 -10 9 {-tall} q 11 {tall - 10.0} 9 {tall} z", "#ff7a2e")
    oval(pen, at(x, floor - 4.0), 4.0, tall / 4.0, "#ffd76a")
  }
}

fn draw_lid(pen: Pen, pose: Pose) {
  placed(pen, pose.place, () => {
    pen.rotate(pose.tilt)
    disc(pen, at(0.0, -21.0), 6.0, "#e8b94f")
    fill(pen, "M -46 -4 Q 0 -32 46 -4 Z", "#8d86b3")
    block(pen, at(-51.0, -6.0), 102.0, 6.0, "#b3acd6", rounding: 3.0)
  })
}

fn draw_witch(pen: Pen, lid: Lid, pose: Pose, seconds: F64) {
  lean = if lid.is_down() { -0.16 } else if lid is :off(_) { 0.16 } else { 0.02 * seconds.sin() }
  feet = at(112.0, attic_floor - cauldron_mouth.y)
  shoulder = feet + at(lean.sin(), -lean.cos()) * 52.0
  hand = if lid.is_down() { pose.place + at(30.0, -17.0) } else { shoulder + at(-40.0, 6.0) }
  elbow = shoulder.toward(hand, 0.45) + at(0.0, 12.0)
  stroke(pen, "M {shoulder.x} {shoulder.y} Q {elbow.x} {elbow.y} {hand.x} {hand.y}", 10.0, trim)
  disc(pen, hand, 7.0, skin)

  placed(pen, feet, () => {
    fill(pen, "M -28 0 Q -20 -30 {lean * 64.0 - 10.0} -66 h 20 Q 20 -30 28 0 Z", robe)
    pen.rotate(lean)
    placed(pen, at(-2.0, -78.0), () => draw_head(pen, lid is :rattling(_) | :off(_)))
  })
}

// These don't depend on movement, so the warning can be seen in any one frame.
fn draw_rattle_marks(pen: Pen, seconds: F64) {
  glow(pen, at(0.0, -10.0), 130.0, "255 171 61", 0.4)
  stroke(
    pen,
    "M -62 -12 l -16 -2 M -58 -28 l -14 -10 M -42 -40 l -7 -12 M 48 -42 l 7 -11",
    4.0,
    warning,
  )
  write(pen, "RATTLE!", at(-110.0, 14.0 + 2.0 * (seconds * 45.0).sin()), 19.0, warning)
}

fn draw_head(pen: Pen, is_alarmed: Bool) {
  fill(pen, "M 0 -12 Q 30 -8 28 24 Q 14 20 4 14 Z", "#e9743a")
  disc(pen, at(0.0, 0.0), 15.0, skin)
  fill(pen, "M -12 -3 Q -26 2 -27 8 Q -18 7 -11 6 Z", skin)
  if is_alarmed {
    disc(pen, at(-6.0, -2.0), 4.5, cream)
    oval(pen, at(-5.0, 9.0), 3.0, 3.5, ink)
  } else {
    stroke(pen, "M -8 9 q 4 2 8 -1", 1.8, ink)
  }

  disc(pen, at(-6.5, -2.0), 2.0, ink)
  fill(pen, "M -14 -11 Q -2 -26 6 -42 Q 16 -42 27 -33 Q 15 -34 14 -28 L 16 -11 Z", robe)
  stroke(pen, "M -25 -9 Q 0 -14 27 -8", 5.0, trim)
}
