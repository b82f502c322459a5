// The nine staircases, and their landings as they're shaped on a given night.
import ../rules/night { Night }
import ../rules/tower { Fork, Landing, fork_at, top }
import ./layout { Flight, attic_floor, flight, is_behind_post, spiral_center, spiral_point }
import ./shapes { Pen, block, fill, line }
import ./point { Point, at }

const tread = "#d09a62"
const timber = "#8b5e3c"
const shadow = "#5a3b2e"
const spiral_steps = 44

pub fn draw(pen: Pen, night: Night) {
  draw_spiral(pen)
  for landing in Landing.all {
    if landing != top { draw_steps(pen, flight(landing)) }
    draw_floor(pen, flight(landing).foot, flight(landing).end)
    if fork_at(landing) is some(fork) {
      draw_fork(pen, night, landing, fork)
    } else {
      draw_gutter(pen, landing)
    }
  }
}

fn draw_spiral(pen: Pen) {
  draw_spiral_half(pen, true)
  block(pen, at(spiral_center - 7.0, attic_floor + 12.0), 14.0, 140.0, shadow, rounding: 4.0)
  draw_spiral_half(pen, false)
}

fn draw_spiral_half(pen: Pen, is_back: Bool) {
  for step in 0..=spiral_steps {
    fraction = F64(step) / F64(spiral_steps)
    if is_behind_post(fraction) != is_back { continue }
    corner = spiral_point(fraction) - at(14.0, 0.0)
    block(pen, corner, 28.0, 13.0, if is_back { shadow } else { timber }, rounding: 2.0)
    block(pen, corner, 28.0, 4.0, if is_back { timber } else { tread }, rounding: 2.0)
  }
}

fn draw_steps(pen: Pen, stairs: Flight) {
  (head, foot) = (stairs.head, stairs.foot)
  count = (head.distance_to(foot) / 19.0).to_int_clamped(1, 20)
  step = (foot - head) / F64(count)
  profile = "M {head.x} {head.y}" + " h {step.x} v {step.y}".repeat(count)
  fill(pen, "{profile} v 12 h {-step.x} L {head.x} {head.y + 16.0} z", timber)
  for i in 0..count {
    corner = head + step * F64(i)
    line(pen, [corner, corner + at(step.x, 0.0)], 3.5, tread)
  }
}

fn draw_floor(pen: Pen, from: Point, to: F64) {
  corner = at(min(from.x, to), from.y)
  block(pen, corner, (to - from.x).abs(), 12.0, timber, rounding: 2.0)
  block(pen, corner, (to - from.x).abs(), 4.0, tread, rounding: 2.0)
}

// A higher lip is a taller curb, and an easier gap has a longer plank reaching across it.
fn draw_fork(pen: Pen, night: Night, landing: Landing, fork: Fork) {
  stairs = flight(landing)
  shape = night.shape(landing, fork)
  curb = 6.0 * F64(shape.lip)
  block(pen, stairs.edge() - at(4.0, curb), 8.0, curb + 12.0, "#e8b94f", rounding: 3.0)

  far_side = match fork.beyond {
    :stairs(next) => flight(next).head
    :library => stairs.edge() + at(56.0 * stairs.heading(), 14.0)
  }

  plank = (16.0 + F64(Int(fork.usual_shape.gap) - shape.gap) / 7.0).clamp(2.0, 36.0)
  line(pen, [far_side, far_side - at(plank * stairs.heading(), 0.0)], 5.0, "#e8b94f")
}

fn draw_gutter(pen: Pen, landing: Landing) {
  way = layout.drain(landing)
  below = at(0.0, 6.0)
  line(pen, [way[0] + below, way[1] + below], 11.0, "#3d7f78")
  line(pen, [way[0] + at(0.0, 2.0), way[1] + at(0.0, 2.0)], 3.0, "#7cc4b4")
}
