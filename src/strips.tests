test "a plate's rows are hurrying, losing, and then catching in the menu's order" {
  acts: List<Act> = [:hurrying, :losing, :catching(0), :catching(2), :catching(3)]
  for nth, act in acts { expect strip_in(5 + nth) == Strip { plate: 1, act } }
}

test "a strip's row is the one that holds it" {
  for row in 0..strip_count { expect strip_in(row).row() == row }
}
