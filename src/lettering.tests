test "every letter and digit has strokes of its own" {
  alphabet = "ABCDEFGHIJKLMNOPQRSTUVWXYZ0123456789-,!".char_list()
  expect Set.of(alphabet.map(letter => "{strokes_of(letter)}")).size == alphabet.size
  for letter in alphabet { expect headline("{letter}", 20).coats.size > 1 }
}

test "text is centered" {
  across = strokes("HI HI H").flat_map(path => path.map(spot => spot.x))
  expect ((across.min() else 1) + (across.max() else 1)).abs() < 1e-9
}
