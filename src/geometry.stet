// Points and curves. x runs right and y runs down, so a positive angle turns clockwise.
import math { tau }
import vectors

pub type Point = vectors.Vec2<F64>

pub fn point(x: F64, y: F64) -> Point { vectors.vec2(x, y) }

pub fn direction(degrees: F64) -> Point {
  point(degrees.to_radians().cos(), degrees.to_radians().sin())
}

// A sine wave that repeats each time that `turns` goes up by 1.
pub fn wave(turns: F64) -> F64 { (turns * tau).sin() }

pub fn mix(from: F64, to: F64, share: F64) -> F64 { from + (to - from) * share }

// Calls `at` with evenly spaced values from `from` to `to`, including both.
pub fn sample(from: F64, to: F64, steps: Int, at: fn(F64) -> Point) -> List<Point> {
  require steps > 0

  List.filled_by(steps + 1, step => at(mix(from, to, F64(step) / F64(steps))))
}

// Part of an ellipse, between two angles in degrees.
pub fn arc(center: Point, half_width: F64, half_height: F64, from: F64, to: F64) -> List<Point> {
  sample(from, to, 32, angle => center + direction(angle) * point(half_width, half_height))
}

pub fn ellipse(center: Point, half_width: F64, half_height: F64) -> List<Point> {
  arc(center, half_width, half_height, 0, 360)
}

// A smooth line that passes through each of the knots (a Catmull-Rom spline).
pub fn curve(knots: [Point]) -> List<Point> {
  require knots.size >= 2

  last = knots.size - 1
  var line = List<Point>()
  for at in 0..last {
    line.append(span(knots[max(at - 1, 0)], knots[at], knots[at + 1], knots[min(at + 2, last)]))
  }

  line + [knots[last]]
}

// The same, but it comes smoothly back to the first knot.
pub fn closed_curve(knots: [Point]) -> List<Point> {
  require knots.size >= 3

  count = knots.size
  var line = List<Point>()
  for at in 0..count {
    before = knots[(at + count - 1) % count]
    line.append(span(before, knots[at], knots[(at + 1) % count], knots[(at + 2) % count]))
  }

  line + [knots[0]]
}

const steps_per_span = 6

// The part of a spline from `start` up to `end`, but without it.
fn span(before: Point, start: Point, end: Point, after: Point) -> List<Point> {
  slope = (end - before) / 2
  bend = before - start * 2.5 + end * 2 - after / 2
  twist = (start - end) * 1.5 + (after - before) / 2
  List.filled_by(steps_per_span, step => {
    t = F64(step) / F64(steps_per_span)
    start + (slope + (bend + twist * t) * t) * t
  })
}
