test "no egg in a heap hides another" (seed: Int) {
  var rng = random.new(seed)
  eggs = lay(edit rng)
  expect 11 <= eggs.size <= 15
  for egg in eggs {
    expect eggs.count(other => (other.nest - egg.nest).length() < 9) == 1
  }
}

test "exactly one egg is late, and the rest are well apart in mid-flight" (seed: Int) {
  var rng = random.new(seed)
  eggs = lay(edit rng)
  expect eggs.count(egg => egg.is_late) == 1
  cloud = eggs.filter(egg => not egg.is_late).map(egg => egg.in_flight(4))
  for spot in cloud {
    expect cloud.count(other => (other - spot).length() < 12) == 1
  }
}

test "the late egg is the one with eyes" (is_late: Bool) {
  egg = Egg { nest: point(0, 0), scatter: point(0, 0), is_late }
  expect egg.draw().coats.count(coat => coat.color == palette.white) == if is_late { 2 } else { 0 }
}
