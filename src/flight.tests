const brick = Throw { rise: 20, tilt: 10, tumble: 45 }

test "a topping is on the right edge in losing frame 8, and the left edge in catching frame 2" {
  expect brick.in_losing_strip(0, 8) == :flying(Spot { stage: 4, x: 192, height: 122, tilt: 190 })
  expect brick.in_catching_strip(0, 2) == :flying(Spot { stage: 4, x: 0, height: 122, tilt: 190 })
}

test "a late egg hangs where the heap was, and lands three frames after the others" {
  expect brick.in_losing_strip(3, each(5..8))
    == :flying(Spot { stage: 0, x: 96, height: 102, tilt: 0 })
  expect brick.in_catching_strip(0, 5) is :flying(_)
  expect brick.in_catching_strip(0, 6) == :on_catcher
  expect brick.in_catching_strip(3, 8) is :flying(_)
  expect brick.in_catching_strip(3, 9) == :on_catcher
}
