// The cartoonist's marks around a commuter.
import ./acting { Pose }
import ./drawing { Drawing }
import ./geometry { Point, direction, point, wave }
import ./palette { cream, gold }
import ./picture { Color }

// They shrink to nothing as the commuter stops hurrying.
pub fn speed_lines(pose: Pose, time: F64) -> Drawing {
  var lines = Drawing {}
  if pose.effort < 0.5 { return lines }
  for nth, y in [-71.0, -56.0, -41.0] {
    surge = wave(time + F64(nth) / 3)
    front = acting.plate_home + point(6 * surge - 58, y)
    lines.flick([front, front - point(25 * pose.effort, 0)], 3.5 * pose.effort, cream)
  }

  lines
}

// Sparks fly from the plate's rim while it's banked.
pub fn sparks(pose: Pose) -> Drawing {
  var sparks = Drawing {}
  if pose.effort > 0 or pose.spin == 0 { return sparks }
  rim = pose.place + direction(pose.tip) * 60
  for angle in [-75.0, -40.0, -5.0] {
    ray = direction(angle + 14 * wave(pose.spin / 170))
    sparks.flick([rim + ray * 7, rim + ray * 25], 5, gold)
  }

  sparks
}

// Swooshes that chase each other around a spinning plate.
pub fn swirl(pose: Pose) -> Drawing {
  var swirl = Drawing {}
  if pose.effort > 0 or pose.spin == 0 { return swirl }
  for start in [pose.spin, pose.spin + 180] {
    knots = geometry.sample(start, start + 85, 4, angle => direction(angle) * point(66, 16))
    swirl.flick(knots, 4, cream)
  }

  swirl.placed(pose.place, pose.tip)
}

// The starburst behind a direct hit.
pub fn burst(pose: Pose, color: Color) -> Drawing {
  var burst = Drawing {}
  if pose.splat == 1 {
    rays = star(13, 0.64).map(tip => point(tip.x * 86, min(tip.y * 66, 10)))
    burst.fill(rays, color)
    burst.line(rays, 3.5, cream)
  }

  burst.placed(pose.place - point(0, 22)).shadowed()
}

// The stars that follow it, and the grains that were squeezed out.
pub fn daze(pose: Pose, time: F64) -> Drawing {
  var daze = Drawing {}
  if not (0 < pose.splat < 1) { return daze }
  for nth in 0..3 {
    angle = 360 * time + 120 * F64(nth)
    var spark = Drawing {}
    spark.blob(star(5, 0.5).map(tip => tip * 10), cream, 2.5)
    orbit = pose.on_rice(point(0, -acting.rice_height)) - pose.place - point(0, 42)
    daze.add(spark.placed(orbit + direction(angle) * point(50, 8), angle))
  }

  for angle in [-160.0, -146.0, -36.0, -20.0, 14.0, 166.0] {
    var grain = Drawing {}
    grain.blob(geometry.ellipse(point(0, 0), 5.5, 3.2), palette.white, 2.5)
    daze.add(
      grain.placed(direction(angle) * point(80, 90) * (1.2 - 0.2 * pose.splat), angle + 360 * time)
    )
  }

  daze.placed(pose.place).shadowed(3)
}

// A star whose tips are 1 from the origin, and whose notches are at `waist`.
pub fn star(tips: Size, waist: F64) -> List<Point> {
  List.filled_by(2 * tips + 1, nth => {
    direction(180 * F64(nth) / F64(tips) - 90) * if nth % 2 == 0 { 1 } else { waist }
  })
}
