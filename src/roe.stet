// Roe, which is a heap of separate eggs.
import random
import ./drawing { Drawing }
import ./geometry { Point, point }
import ./palette
import ./picture { rgb }

// `nest` is the egg's place in the heap, from the middle of its bottom row.
pub data Egg { nest: Point }

pub const yolk = rgb(0xff9a1f)

// Lays a heap of three rows, from the bottom up.
pub fn lay(edit rng: random.Rng) -> List<Egg> {
  widest = rng.between(5, 6)
  var eggs = List<Egg>()
  for row, count in [widest, widest - 1, widest - 2 - rng.below(2)] {
    for nth in 0..count {
      x = (F64(nth) - F64(count - 1) / 2) * 14.5 + 2 * rng.float() - 1
      eggs.push(Egg { nest: point(x, 4 - 11.5 * F64(row) + x * x / 190) })
    }
  }

  eggs
}

pub fn egg() -> Drawing {
  var egg = Drawing {}
  egg.dot(point(0, 0), 9, palette.vermilion)
  egg.dot(point(-0.5, -0.5), 6.2, yolk)
  egg.dot(point(-2.8, -3), 2.1, palette.cream)
  egg
}
