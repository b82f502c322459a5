// A position in the picture, with y pointing down.
pub data Point { x: F64, y: F64 }
pub Point is vector

pub fn at(x: F64, y: F64) -> Point { Point { x, y } }

pub fn Point.distance_to(self, other: Point) -> F64 { (other.x - @x).hypot(other.y - @y) }

// The point that's this fraction of the way to the other.
pub fn Point.toward(self, other: Point, fraction: F64) -> Point { self + (other - self) * fraction }

// The same, for something that's thrown `height` above the straight line and falls back.
pub fn Point.thrown_toward(self, other: Point, height: F64, fraction: F64) -> Point {
  @toward(other, fraction) - at(0.0, 4.0 * height * fraction * (1.0 - fraction))
}

pub fn length_of(line: [Point]) -> F64 {
  var length = 0.0
  for i in 1..line.size { length += line[i - 1].distance_to(line[i]) }
  length
}

// The point that's so far along a line of several pieces. It stops at either end.
pub fn along(line: [Point], distance: F64) -> Point {
  var left = max(distance, 0.0)
  for i in 1..line.size {
    piece = line[i - 1].distance_to(line[i])
    if left < piece { return line[i - 1].toward(line[i], left / piece) }
    left -= piece
  }

  line[line.size - 1]
}

// A number from 0 up to 1 that looks random, but is the same for a seed in every frame.
pub fn scatter(seed: Int) -> F64 { ((F64(seed) * 12.9898).sin() * 43758.5453).floor_mod(1.0) }
