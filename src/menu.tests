test "salmon, omelette and roe are always on, with one special" (seed: Int) {
  toppings = Menu(seed).commuters.map(commuter => commuter.topping)
  expect toppings.has(:salmon) and toppings.has(:omelette) and toppings.has(:roe)
  expect Set.of(toppings).size == 4
}

test "no two commuters look alike" (seed: Int) {
  commuters = Menu(seed).commuters
  expect Set.of(commuters.map(commuter => commuter.persona)).size == 4
  expect Set.of(commuters.map(commuter => commuter.glaze)).size == 4
}

test "every topping and persona turns up" {
  commuters = List.filled_by(30, seed => Menu(seed)).flat_map(menu => menu.commuters)
  expect Set.of(commuters.map(commuter => commuter.topping)).size == Topping.all.size
  expect Set.of(commuters.map(commuter => commuter.persona)).size == Persona.all.size
}

test "a swap passes each topping to the next plate" (seed: Int) {
  menu = Menu(seed)
  [a, b, c, d] = menu.commuters.map(commuter => commuter.topping) else panic("there are four")
  expect menu.swapped(1).commuters.map(commuter => commuter.topping) == [d, a, b, c]
  expect menu.swapped(0) == menu
}
