// The cartoonist's marks around a commuter.
import ./acting { Pose }
import ./drawing { Drawing }
import ./geometry { direction, point, wave }
import ./palette { cream, gold }

// They shrink to nothing as the commuter stops hurrying.
pub fn speed_lines(pose: Pose, time: F64) -> Drawing {
  var lines = Drawing {}
  if pose.effort < 0.5 { return lines }
  for nth, y in [-71.0, -56.0, -41.0] {
    surge = wave(time + F64(nth) / 3)
    front = acting.plate_home + point(6 * surge - 58, y)
    lines.flick([front, front - point(25 * pose.effort, 0)], 3.5 * pose.effort, cream)
  }

  lines
}

// Sparks fly from the plate's rim while it's banked.
pub fn sparks(pose: Pose) -> Drawing {
  var sparks = Drawing {}
  if pose.effort > 0 or pose.spin == 0 { return sparks }
  rim = pose.place + direction(pose.tip) * 60
  for angle in [-75.0, -40.0, -5.0] {
    ray = direction(angle + 14 * wave(pose.spin / 170))
    sparks.flick([rim + ray * 7, rim + ray * 25], 5, gold)
  }

  sparks
}

// Swooshes that chase each other around a spinning plate.
pub fn swirl(pose: Pose) -> Drawing {
  var swirl = Drawing {}
  if pose.effort > 0 or pose.spin == 0 { return swirl }
  for start in [pose.spin, pose.spin + 180] {
    knots = geometry.sample(start, start + 85, 4, angle => direction(angle) * point(66, 16))
    swirl.flick(knots, 4, cream)
  }

  swirl.placed(pose.place, pose.tip)
}
