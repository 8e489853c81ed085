import ./menu { Menu, Plate }

// How far the corners of the rice move from one pose to the next, at most.
fn step_between(a: Pose, b: Pose) -> F64 {
  corners = [point(-38, 0), point(38, 0), point(-38, -rice_height), point(38, -rice_height)]
  corners.map(corner => (a.on_rice(corner) - b.on_rice(corner)).length()).max() else 0
}

test "going from one strip to the next is no bigger a step than hurrying takes" (
  seed: Int,
  plate: Plate,
  topping: Topping,
) {
  gait = Menu(seed).commuters[plate].gait
  last = frames_per_strip - 1
  steps = List.filled_by(last, at => step_between(hurrying(gait, at), hurrying(gait, at + 1)))
  for join in [
    step_between(hurrying(gait, last), losing(gait, 0)),
    step_between(losing(gait, last), catching(gait, topping, 0)),
    step_between(catching(gait, topping, last), hurrying(gait, 0)),
  ] {
    expect steps.any(step => step + 1e-9 >= join)
  }
}

test "every topping flattens the rice to half its height or less" (topping: Topping) {
  expect catching(Menu(0).commuters[0].gait, topping, 6).stretch <= 0.5
}
