import ./cues
import ./helpers { random_rush }

// The rush hour that these options ask for.
fn asked_for(seed: Int, shape: Rush, swaps: Swaps? = none, wear: Text? = none) -> Rush {
  digits = shape.queue.map(plate => "{plate}").join("")
  options = Options { seed, swaps, rush: digits, wear, hurry: shape.hurry, cues: true, out: none }
  :cues(rush) = options.job() else panic("--cues was given")
  rush
}

test "in the first round, the cues have each place lose what was named for it" (seed: Int) {
  shape = random_rush(seed)
  names = shape.owners.map(plate => Menu(seed).swapped(1).commuters[plate].topping.name)
  rush = asked_for(seed, shape, wear: names.join(","))
  listed = cues.list(seed, rush)
  for place, name in names {
    picture = 6 * (names.size - 1 - place) % rush.picture_count()
    persona = Menu(seed).commuters[shape.queue[place]].persona
    expect listed.contains("\n{picture} {place} {persona.name} loses {name} ")
  }
}

test "naming the toppings of a --swaps asks for the same rush hour" (seed: Int, swaps: Swaps) {
  shape = random_rush(seed)
  names = shape.queue.map(plate => Menu(seed).swapped(swaps).commuters[plate].topping.name)
  expect asked_for(seed, shape, wear: names.join(",")) == asked_for(seed, shape, swaps)
}
