// How a surge divides when it reaches a landing that has a gap beyond it.

// A surge that's this much faster than a gap needs throws all that it can across.
pub const full_leap_margin = 200

// The shape of a landing. `gap` is the speed that soup has to beat to get across at all. `lip` is
// how many ladlefuls the raised edge holds back at any speed, and the lodger can scoop those up.
pub data Shape { gap: Size, lip: Size }

pub data Split { leaping: Size, served: Size, turning: Size }

// How many ladlefuls get across. Between too slow and fast enough, the share grows evenly with the
// speed, and is rounded down to whole ladlefuls.
pub fn leaping(depth: Size, speed: Size, shape: Shape) -> Size {
  claim if depth <= shape.lip or speed <= shape.gap { result == 0 }
  claim if depth > shape.lip { result <= depth - shape.lip }
  claim if depth > shape.lip and speed >= shape.gap + full_leap_margin {
    result == depth - shape.lip
  }

  claim result == share_across(depth, speed, shape)

  above_lip = max(depth - shape.lip, 0)
  spare_speed = (speed - shape.gap).clamp(0, full_leap_margin)
  above_lip * spare_speed / full_leap_margin
}

// The same rule for claims to use, case by case and with no limit on the numbers.
pub spec fn share_across(depth: Int, speed: Int, shape: Shape) -> Int {
  claim 0 <= result <= max(depth - shape.lip, 0)

  if depth <= shape.lip or speed <= shape.gap { return 0 }
  if speed >= shape.gap + full_leap_margin { return depth - shape.lip }
  (depth - shape.lip) * (speed - shape.gap) / full_leap_margin
}

// Divides a surge between the gap, the lodger's bowl, which has `room` for so many more, and the
// stairs around the corner.
pub fn divide(depth: Size, speed: Size, shape: Shape, room: Size) -> Split {
  claim result.leaping + result.served + result.turning == depth
  claim result.leaping == share_across(depth, speed, shape)
  claim result.served == min(min(depth, shape.lip), room)

  across = leaping(depth, speed, shape)
  served = min(min(depth, shape.lip), room)
  Split { leaping: across, served, turning: depth - across - served }
}

pub proof fn faster_never_leaps_less(depth: Size, slow: Size, fast: Size, shape: Shape) {
  require slow <= fast
  claim share_across(depth, slow, shape) <= share_across(depth, fast, shape)
}

pub proof fn deeper_never_leaps_less(shallow: Size, deep: Size, speed: Size, shape: Shape) {
  require shallow <= deep
  claim share_across(shallow, speed, shape) <= share_across(deep, speed, shape)
}

pub proof fn easier_shape_never_leaps_less(depth: Size, speed: Size, hard: Shape, easy: Shape) {
  require easy.gap <= hard.gap and easy.lip <= hard.lip
  claim share_across(depth, speed, hard) <= share_across(depth, speed, easy)
}
