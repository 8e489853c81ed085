// The toppings that come in one piece. Each lies along the x axis, with its middle at the origin.
import ./drawing { Drawing }
import ./geometry { Point, direction, ellipse, point, sample, wave }
import ./palette { cream, ink, vermilion }
import ./picture { rgb }

// Any topping but roe, which is a heap of eggs.
pub type Slab = salmon | omelette | prawn | octopus | mackerel

pub fn Slab.draw(self, flex: Flex) -> Drawing {
  match self {
    :salmon => salmon(flex)
    :omelette => omelette()
    :prawn => prawn(flex)
    :octopus => octopus(flex)
    :mackerel => mackerel(flex)
  }
}

// How a topping is bent, in degrees: its ends hang down by `droop`, and a wave of up to `ripple`
// runs along it as `time` goes by.
pub data Flex { droop: F64 = 0, ripple: F64 = 0, time: F64 = 0 }

// Where a spot on a straight topping is once it's bent. The spine keeps its length.
fn Flex.bend(self, spot: Point) -> Point {
  steps = 6
  var spine = point(0, 0)
  for step in 0..steps {
    spine += direction(@slope(spot.x * (F64(step) + 0.5) / F64(steps))) * spot.x / F64(steps)
  }

  spine + direction(@slope(spot.x) + 90) * spot.y
}

fn Flex.slope(self, x: F64) -> F64 { @droop * x / 45 + @ripple * wave(x / 85 + @time) }

// A closed outline through knots that are given as x, y, x, y and so on.
fn shape(knots: [F64]) -> List<Point> { geometry.closed_curve(points(knots)) }

fn points(pairs: [F64]) -> List<Point> {
  List.filled_by(pairs.size / 2, at => point(pairs[2 * at], pairs[2 * at + 1]))
}

fn salmon(flex: Flex) -> Drawing {
  edge = shape([
    -42, -10, -22, -11, 0, -11, 22, -11, 45, -10, 46, -2, 41, 9, 22, 10, 0, 10, -22, 10, -45, 9,
    -46, 1,
  ])
  var slice = Drawing {}
  slice.fill(edge, rgb(0xff9557))
  for x in [-31.0, -15.0, 1.0, 17.0, 32.0] {
    slice.flick(points([x - 1, -10, x + 3, -2, x - 4, 9]), 4.5, cream)
  }

  slice.outline(edge)
  slice.warped(spot => flex.bend(spot))
}

// It's a brick, so it doesn't bend.
fn omelette() -> Drawing {
  edge = points([-37, -13, 0, -14, 37, -13, 38, 0, 37, 12, 0, 12, -37, 12, -38, 0, -37, -13])
  var brick = Drawing {}
  brick.fill(edge, rgb(0xffd23f))
  brick.fill(points([-37, 5, 37, 3, 37, 12, -37, 12]), rgb(0xf0a62a))
  brick.flick(points([-32, -7, -13, -8]), 4.5, cream)
  brick.flick(points([14, -8, 27, -7]), 3.5, cream)
  brick.line(edge, 5, vermilion)
  brick.fill(points([-8, -17, 8, -17, 8, 15, -8, 15]), rgb(0x16271c))
  brick.flick(points([-4, -14, -4, 6]), 2.2, rgb(0x6f9a6a))
  brick
}

fn prawn(flex: Flex) -> Drawing {
  var prawn = Drawing {}
  for side in [-1.0, 1.0] {
    fan = shape([-28, 0, -37, 11 * side, -47, 12 * side, -43, 2 * side])
    prawn.blob(fan, rgb(0xff7a45), 4)
  }

  edge = shape([-31, -4, -14, -9, 6, -12, 26, -12, 42, -7, 44, 4, 30, 10, 8, 10, -14, 8, -31, 4])
  prawn.fill(edge, rgb(0xffd9c4))
  for (x, reach) in [(-20.0, 7.0), (-7.0, 9.0), (7.0, 10.5), (21.0, 10.5), (34.0, 9.0)] {
    prawn.flick(points([x + 1, -reach, x - 2, -1, x + 1, reach - 1]), 7, rgb(0xff6a3d))
  }

  prawn.flick(points([-12, -4, 10, -7, 32, -6]), 3, cream)
  prawn.outline(edge)
  prawn.warped(spot => flex.bend(spot))
}

fn octopus(flex: Flex) -> Drawing {
  var arm = Drawing {}
  for (x, y, radius) in [
    (33.0, 9.0, 6.0),
    (18.0, 9.0, 6.0),
    (3.0, 9.0, 5.5),
    (-11.0, 8.0, 5.0),
    (-24.0, 7.0, 4.0),
  ] {
    arm.blob(ellipse(point(x, y), radius, radius), cream, 3)
  }

  edge = shape([
    43, -11, 22, -13, 0, -11, -20, -7, -33, -6, -36, -13, -30, -20, -42, -20, -47, -8, -38, 4, -20,
    5, 0, 6, 22, 6, 43, 6, 46, -2,
  ])
  arm.blob(edge, rgb(0xc2548f), 5)
  arm.flick(points([34, -7, 14, -7, -12, -3]), 4, cream)
  arm.fill(ellipse(point(41, -2), 3, 6), cream)
  arm.warped(spot => flex.bend(spot))
}

// The chef didn't have time to slice this one.
fn mackerel(flex: Flex) -> Drawing {
  blue = rgb(0x58a6d6)
  var fish = Drawing {}
  fish.blob(shape([-28, 0, -46, -13, -42, 0, -46, 12]), blue, 4)
  fish.blob(shape([12, -11, -2, -20, -8, -9]), blue, 4)
  back = points([47, 1, 34, -9, 12, -13, -12, -10, -32, -3])
  edge = geometry.closed_curve(back + points([-32, 3, -12, 9, 12, 12, 34, 9]))
  fish.fill(edge, rgb(0xe4f1f2))
  fish.fill(geometry.curve(back) + sample(-32, 47, 8, x => point(x, 1)), blue)
  for x in [-17.0, -8.0, 1.0, 10.0] {
    fish.flick(points([x + 2, -10, x - 1, -5, x + 1, 0]), 3.4, rgb(0x1d3557))
  }

  fish.flick(points([23, -8, 19, 0, 23, 8]), 2.6, vermilion)
  fish.outline(edge, 5)
  fish.dot(point(32, -2), 5, cream)
  fish.dot(point(33, -2), 2.6, ink)
  fish.warped(spot => flex.bend(spot))
}
