test "a bent topping is as long as a straight one" (droop: i8, time: u8) {
  flex = Flex { droop: F64(droop) / 2, ripple: 30, time: F64(time) / 16 }
  spine = sample(-45, 45, 90, x => flex.bend(point(x, 0)))
  length = List.filled_by(90, at => (spine[at + 1] - spine[at]).length()).sum()
  expect length.is_near(90, 2)
}

test "a drooping topping's ends hang down" {
  expect Flex { droop: 30 }.bend(point(each(-45.0, 45.0), 0)).y > 10
}
