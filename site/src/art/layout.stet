// Where everything stands in the picture, and the track that soup follows down each staircase.
import math { pi }
import ../rules/tower { Landing, fork_at, top }
import ./point { Point, along, at, length_of }

pub const width = 1000.0
pub const height = 1060.0
pub const ground = 988.0

pub const attic_floor = 258.0
pub const cauldron_mouth = Point { x: 490.0, y: 186.0 }
pub const library_mouth = Point { x: 500.0, y: 790.0 }

// A staircase runs from `head` down to `foot`, and its landing runs on from there to x = `end`.
pub data Flight { head: Point, foot: Point, end: F64 }

pub table flight(landing: Landing) -> Flight {
  :cat      => Flight { head: at(412.0, 262.0), foot: at(430.0, 472.0), end: 515.0 }
  :owl      => Flight { head: at(545.0, 528.0), foot: at(350.0, 606.0), end: 260.0 }
  :bat      => Flight { head: at(200.0, 618.0), foot: at(138.0, 690.0), end: 62.0 }
  :mouse    => Flight { head: at(230.0, 660.0), foot: at(335.0, 750.0), end: 420.0 }
  :toad     => Flight { head: at(446.0, 804.0), foot: at(330.0, 906.0), end: 240.0 }
  :ghost    => Flight { head: at(575.0, 484.0), foot: at(650.0, 586.0), end: 740.0 }
  :dragon   => Flight { head: at(800.0, 598.0), foot: at(862.0, 670.0), end: 938.0 }
  :hedgehog => Flight { head: at(770.0, 640.0), foot: at(665.0, 750.0), end: 580.0 }
  :skeleton => Flight { head: at(554.0, 804.0), foot: at(670.0, 906.0), end: 760.0 }
}

// Where a surge is when it divides.
pub fn Flight.edge(self) -> Point { at(@end, @foot.y) }

// 1 if soup crosses the landing to the right, and -1 if to the left.
pub fn Flight.heading(self) -> F64 { (@end - @foot.x).sign() }

pub fn lodger_spot(landing: Landing) -> Point {
  stairs = flight(landing)
  stairs.foot.toward(stairs.edge(), if fork_at(landing) is none { 0.72 } else { 0.48 })
}

// The middle of the bowl's rim. It hangs below its lodger.
pub fn bowl_spot(landing: Landing) -> Point { lodger_spot(landing) + at(0.0, 22.0) }

// The way from a dead end's landing, out through the wall and down into the moat.
pub fn drain(landing: Landing) -> List<Point> {
  stairs = flight(landing)
  spout = at(stairs.end + 76.0 * stairs.heading(), stairs.foot.y + 8.0)
  outside = at(spout.x.clamp(8.0, width - 8.0), spout.y)
  [stairs.edge()] + arc(outside, at(outside.x + 6.0 * stairs.heading(), ground + 28.0), 20.0)
}

// The way across a gap and down into the library.
pub fn library_fall(landing: Landing) -> List<Point> {
  arc(flight(landing).edge(), library_mouth - at(0.0, 24.0), 26.0) + [library_mouth + at(0.0, 80.0)]
}

pub const spiral_center = 490.0
const spiral_radius = 125.0
const spiral_start = pi - 0.9
const spiral_sweep = 0.9 + 2.0 * pi + 1.07

pub fn spiral_point(fraction: F64) -> Point {
  stairs = flight(top)
  angle = spiral_start + spiral_sweep * fraction
  at(spiral_center + spiral_radius * angle.cos(), stairs.head.toward(stairs.foot, fraction).y)
}

pub fn is_behind_post(fraction: F64) -> Bool {
  (spiral_start + spiral_sweep * fraction).sin() > 0.0
}

pub fn arc(from: Point, to: Point, rise: F64) -> List<Point> {
  List.filled_by(9, i => from.thrown_toward(to, rise, F64(i) / 8.0))
}

// The whole way from the landing above, through the air, down the steps and across this landing.
pub fn track(landing: Landing) -> read List<Point> { tracks[Int(landing)] }

const tracks = Landing.all.map(landing => plot_track(landing))

fn plot_track(landing: Landing) -> List<Point> {
  stairs = flight(landing)
  above = landing.above() else {
    spiral = List.filled_by(48, i => spiral_point(F64(i + 1) / 48.0))
    return arc(cauldron_mouth - at(34.0, 0.0), stairs.head, 24.0) + spiral + [stairs.edge()]
  }

  is_leap = fork_at(above)?.corner != landing
  arc(flight(above).edge(), stairs.head, if is_leap { 26.0 } else { 12.0 })
    + [stairs.foot, stairs.edge()]
}

// The point that's `behind` a surge's front, which has come this `fraction` of the way down a
// track. A surge that has just divided still has its tail on the landing above.
pub fn point_on(landing: Landing, fraction: F64, behind: F64) -> Point {
  line = track(landing)
  distance = length_of(line) * fraction - behind
  if distance < 0.0 and landing.above() is some(above) { return point_on(above, 1.0, -distance) }
  along(line, distance)
}
