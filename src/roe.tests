test "no egg in a heap hides another" (seed: Int) {
  var rng = random.new(seed)
  eggs = lay(edit rng)
  expect 11 <= eggs.size <= 15
  for egg in eggs {
    expect eggs.count(other => (other.nest - egg.nest).length() < 9) == 1
  }
}
