// Roe, which is a heap of separate eggs.
import random
import ./drawing { Drawing }
import ./flight { Stage }
import ./geometry { Point, direction, point }
import ./palette
import ./picture { rgb }

// `nest` is the egg's place in the heap, and `scatter` is its place in the cloud in mid-flight.
pub data Egg { nest: Point, scatter: Point, is_late: Bool }

pub const yolk = rgb(0xff9a1f)

// Lays a heap of three rows, from the bottom up. The last egg is the late one.
pub fn lay(edit rng: random.Rng) -> List<Egg> {
  widest = rng.between(5, 6)
  var nests = List<Point>()
  for row, count in [widest, widest - 1, widest - 2 - rng.below(2)] {
    for nth in 0..count {
      x = (F64(count - 1) / 2 - F64(nth)) * 14.5 + 2 * rng.float() - 1
      nests.push(point(x, 4 - 11.5 * F64(row) + x * x / 190))
    }
  }

  late = nests.pop() else panic("a heap has eggs in it")
  spots = cloud(nests.size, 360 * rng.float())
  var eggs = List<Egg>()
  for nest in nests {
    // Eggs keep their order from left to right, though one may still pass behind another.
    rank = nests.count(other => (other.x, other.y) < (nest.x, nest.y))
    eggs.push(Egg { nest, scatter: spots[rank], is_late: false })
  }

  eggs + [Egg { nest: late, scatter: point(14, -8), is_late: true }]
}

// Spots that are spread like a sunflower's seeds, from left to right.
fn cloud(count: Size, turn: F64) -> List<Point> {
  List
    .filled_by(count, nth => {
      direction(turn + 137.5 * F64(nth)) * point(54, 33) * ((F64(nth) + 0.5) / F64(count)).sqrt()
    })
    .sorted_by(spot => spot.x)
}

// The eggs scatter on the way out, and regroup on the way in.
table scattering(stage: Stage) -> F64 {
  0     => 0
  1     => 0.55
  2     => 0.9
  3..=4 => 1
  5     => 0.9
  6     => 0.65
  7     => 0.3
}

pub fn Egg.in_flight(self, stage: Stage) -> Point { @nest.mix(@scatter, scattering(stage)) }

// Only the late egg has a face.
pub fn Egg.draw(self) -> Drawing {
  var egg = Drawing {}
  egg.dot(point(0, 0), 9, palette.vermilion)
  egg.dot(point(-0.5, -0.5), 6.2, yolk)
  if @is_late {
    for x in [-2.5, 4.0] {
      egg.dot(point(x, -3), 3.3, palette.white)
      egg.dot(point(x + 1, -3), 1.6, palette.ink)
    }
  } else {
    egg.dot(point(-2.8, -3), 2.1, palette.cream)
  }

  egg
}
