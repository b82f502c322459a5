// The nine lodgers. Each is drawn standing on the origin, about 60 tall.
import browser
import ../rules/tower { Landing }
import ./colors { lodger_color }
import ./layout { lodger_spot }
import ./point { at }
import ./shapes { Pen, cream, disc, fill, ink, oval, placed, stroke }

pub type Mood = asleep | hungry | eager | fed

pub fn draw(pen: Pen, landing: Landing, mood: Mood, seconds: F64) {
  beat = seconds + 1.7 * F64(Int(landing))
  hop = if mood == :eager { 7.0 * (beat * 8.0).sin().abs() } else { 0.0 }
  placed(pen, lodger_spot(landing) - at(0.0, hop), () => {
    if mood == :asleep { draw_snore(pen, beat) }
    if mood == :fed { pen.rotate(0.07 * (beat * 3.0).sin()) }
    pen.scale(1.0, (if mood == :asleep { 0.86 } else { 1.0 }) + 0.02 * (beat * 2.0).sin())
    draw_body(pen, landing)
    draw_face(pen, face(landing), mood, beat)
  })
}

fn draw_body(pen: Pen, landing: Landing) {
  coat = lodger_color(landing)
  match landing {
    :cat => draw_cat(pen, coat)
    :owl => draw_owl(pen, coat)
    :bat => draw_bat(pen, coat)
    :mouse => draw_mouse(pen, coat)
    :toad => draw_toad(pen, coat)
    :ghost => draw_ghost(pen, coat)
    :dragon => draw_dragon(pen, coat)
    :hedgehog => draw_hedgehog(pen, coat)
    :skeleton => draw_skeleton(pen, coat)
  }
}

// The heights of the eyes and the mouth, and how far each eye is from the middle.
data Face { eyes: F64, spread: F64, mouth: F64 }

table face(landing: Landing) -> Face {
  :cat      => Face { eyes: -38.0, spread: 8.0, mouth: -27.0 }
  :owl      => Face { eyes: -40.0, spread: 10.0, mouth: -24.0 }
  :bat      => Face { eyes: -31.0, spread: 7.0, mouth: -20.0 }
  :mouse    => Face { eyes: -32.0, spread: 6.5, mouth: -21.0 }
  :toad     => Face { eyes: -38.0, spread: 13.0, mouth: -24.0 }
  :ghost    => Face { eyes: -45.0, spread: 8.0, mouth: -33.0 }
  :dragon   => Face { eyes: -56.0, spread: 9.0, mouth: -37.0 }
  :hedgehog => Face { eyes: -26.0, spread: 7.5, mouth: -12.0 }
  :skeleton => Face { eyes: -54.0, spread: 7.5, mouth: -42.0 }
}

fn draw_face(pen: Pen, face: Face, mood: Mood, beat: F64) {
  is_blinking = beat.floor_mod(4.3) < 0.13
  for x in [-face.spread, face.spread] {
    if mood == :fed {
      stroke(pen, "M {x - 4.0} {face.eyes + 1.0} q 4 -6 8 0", 2.4, ink)
    } else if mood == :asleep or is_blinking {
      stroke(pen, "M {x - 4.0} {face.eyes} q 4 4 8 0", 2.2, ink)
    } else {
      disc(pen, at(x, face.eyes), 4.2, ink)
      disc(pen, at(x - 1.2, face.eyes - 1.6), 1.5, cream)
    }
  }

  match mood {
    :asleep => disc(pen, at(0.0, face.mouth), 1.6, ink)
    :hungry => stroke(pen, "M -3.5 {face.mouth + 1.0} q 3.5 -2.5 7 0", 2.0, ink)
    :eager => oval(pen, at(0.0, face.mouth), 4.0, 4.5, ink)
    :fed => stroke(pen, "M -6 {face.mouth - 2.0} q 6 7 12 0", 2.2, ink)
  }
}

fn draw_snore(pen: Pen, beat: F64) {
  for offset in [0.0, 0.5] {
    risen = (beat * 0.3 + offset).floor_mod(1.0)
    spot = at(22.0 + 14.0 * risen, -54.0 - 26.0 * risen)
    size = 6.0 + 5.0 * risen
    letter = "M {spot.x} {spot.y} h {size} l {-size} {size} h {size}"
    stroke(pen, letter, 2.2, "rgb(220 210 255 / {1.0 - risen})")
  }
}

fn draw_cat(pen: Pen, coat: Str) {
  stroke(pen, "M -12 -5 q -22 0 -18 -24", 6.0, "#e07f26")
  oval(pen, at(0.0, -14.0), 17.0, 15.0, "#e07f26")
  fill(pen, "M -18 -40 l 0 -20 l 14 10 h 8 l 14 -10 l 0 20 z", coat)
  oval(pen, at(0.0, -36.0), 20.0, 16.0, coat)
  stroke(pen, "M 14 -32 l 12 -2 M 14 -28 l 12 2 M -14 -32 l -12 -2 M -14 -28 l -12 2", 1.2, cream)
}

fn draw_owl(pen: Pen, coat: Str) {
  fill(pen, "M -20 -40 l -2 -22 l 16 10 h 12 l 16 -10 l -2 22 z", "#cfa232")
  oval(pen, at(0.0, -28.0), 24.0, 28.0, "#cfa232")
  oval(pen, at(0.0, -20.0), 16.0, 19.0, coat)
  for x in [-10.0, 10.0] { disc(pen, at(x, -40.0), 10.5, cream) }
  fill(pen, "M -4 -35 h 8 l -4 8 z", "#e07f26")
  stroke(pen, "M -9 -12 q 3 4 6 0 M 3 -12 q 3 4 6 0", 1.6, "#cfa232")
}

fn draw_bat(pen: Pen, coat: Str) {
  for side in [-1.0, 1.0] {
    wing = "M 0 -30 L {30.0 * side} -48 Q {44.0 * side} -32 {40.0 * side} -14"
      + " q {-7.0 * side} -9 {-13.0 * side} 2 q {-7.0 * side} -8 {-16.0 * side} 2 z"
    fill(pen, wing, "#7a56c9")
  }

  fill(pen, "M -16 -32 l -1 -26 l 14 14 h 6 l 14 -14 l -1 26 z", coat)
  oval(pen, at(0.0, -24.0), 18.0, 23.0, coat)
  fill(pen, "M -7 -18 l 2 6 l 2 -6 z M 3 -18 l 2 6 l 2 -6 z", cream)
}

fn draw_mouse(pen: Pen, coat: Str) {
  stroke(pen, "M -10 -4 q -24 4 -18 -12 q 3 -8 -5 -10", 2.5, "#e27fae")
  for x in [-16.0, 16.0] {
    disc(pen, at(x, -46.0), 12.0, coat)
    disc(pen, at(x, -46.0), 7.5, "#e27fae")
  }

  oval(pen, at(0.0, -11.0), 14.0, 12.0, "#e27fae")
  oval(pen, at(0.0, -30.0), 16.0, 15.0, coat)
}

fn draw_toad(pen: Pen, coat: Str) {
  for x in [-23.0, 23.0] { oval(pen, at(x, -8.0), 12.0, 8.0, "#43a653") }
  oval(pen, at(0.0, -19.0), 26.0, 19.0, coat)
  for x in [-13.0, 13.0] { disc(pen, at(x, -37.0), 10.0, coat) }
  oval(pen, at(0.0, -8.0), 16.0, 8.0, "#d9f5b8")
  fill(pen, "M -7 -43 l -2 -13 l 5 5 l 4 -8 l 4 8 l 5 -5 l -2 13 z", "#ffd76a")
}

fn draw_ghost(pen: Pen, coat: Str) {
  fill(pen, "M -22 -6 V -42 a 22 23 0 0 1 44 0 V -6 l -7 -7 l -8 8 l -7 -8 l -7 8 l -8 -8 z", coat)
  stroke(pen, "M -20 -30 l -9 6 M 20 -30 l 9 6", 7.0, coat)
  for x in [-14.0, 14.0] { oval(pen, at(x, -36.0), 4.0, 2.5, "#f7c4dc") }
}

fn draw_dragon(pen: Pen, coat: Str) {
  fill(pen, "M 0 -26 L 36 -58 q 8 20 4 38 q -8 -6 -12 4 z", "#1c8f8c")
  fill(pen, "M 0 -26 L -36 -58 q -8 20 -4 38 q 8 -6 12 4 z", "#1c8f8c")
  oval(pen, at(0.0, -20.0), 23.0, 21.0, coat)
  oval(pen, at(0.0, -14.0), 13.0, 14.0, "#ffe9a8")
  fill(pen, "M -16 -62 l -4 -18 l 13 12 z M 16 -62 l 4 -18 l -13 12 z", "#ffe9a8")
  oval(pen, at(0.0, -53.0), 20.0, 17.0, coat)
  oval(pen, at(0.0, -41.0), 16.0, 10.0, "#7ee8dc")
  for x in [-5.0, 5.0] { disc(pen, at(x, -45.5), 1.5, "#1c8f8c") }
}

fn draw_hedgehog(pen: Pen, coat: Str) {
  spikes = "M -24 0 l -9 -10 l 7 -5 l -9 -12 l 11 -1 l -4 -15 l 12 3 l 2 -15 l 9 8 l 5 -12"
    + " l 5 12 l 9 -8 l 2 15 l 12 -3 l -4 15 l 11 1 l -9 12 l 7 5 l -9 10 z"
  fill(pen, spikes, coat)
  oval(pen, at(0.0, -19.0), 19.0, 19.0, "#f3d9b8")
  oval(pen, at(0.0, -19.0), 3.0, 2.2, "#5a3b2e")
}

fn draw_skeleton(pen: Pen, coat: Str) {
  bones = "M 0 -36 V -12 M -11 -30 h 22 M -9 -23 h 18 M -7 -16 h 14 M 0 -12 l -9 10 M 0 -12 l 9 10"
    + " M -11 -30 l -10 12 M 11 -30 l 10 12"
  stroke(pen, bones, 4.0, coat)
  oval(pen, at(0.0, -54.0), 17.0, 15.0, coat)
  fill(pen, "M -10 -46 h 20 v 10 h -20 z", coat)
  fill(pen, "M -11 -66 v -16 h 22 v 16 h 7 v 4 h -36 v -4 z", "#6a5f8c")
}
