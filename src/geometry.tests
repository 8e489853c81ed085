const knots = [point(0, 0), point(10, 4), point(12, -8), point(-3, 5)]

test "a curve passes through its knots" {
  for line in [curve(knots), closed_curve(knots)] { expect knots.all(knot => line.has(knot)) }
}

test "a closed curve ends where it began" { expect closed_curve(knots).last() == knots[0] }

expect (direction(90) - point(0, 1)).length() < 1e-9
