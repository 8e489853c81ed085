// Seed 7's plates start in salmon, mackerel, roe and omelette.
test "each name gives the plate that has that topping" {
  expect parse("roe,salmon", Menu(7), 2) == [2, 0]
  expect parse("salmon,roe,omelette,mackerel", Menu(7), 4) == [0, 2, 3, 1]
  expect parse("salmon,roe,salmon,roe", Menu(7), 4) == [0, 2, 0, 2]
}

test "a name has to be on the seed's menu, just as the cues spell it" {
  toppings: List<Topping> = [:salmon, :mackerel, :roe, :omelette]
  for name in ["prawn", "tuna", "Roe", " roe", "roe ", "roe\n", "ro", "roes", "3", "", "鮭"] {
    expect parse("salmon,{name}", Menu(7), 2) fails BadList.not_on_menu(name, toppings)
  }

  // That's what is said, whatever else is wrong.
  for list in ["", "salmon roe", "salmon,roe,", ",salmon,roe", "salmon,,roe", "roe,roe,prawn"] {
    expect parse(list, Menu(7), 2) fails :not_on_menu(_, _)
  }
}

test "a list has one name for each place" {
  expect parse("roe", Menu(7), 2) fails :wrong_length(2, 1)
  expect parse("roe,salmon,omelette", Menu(7), 2) fails :wrong_length(2, 3)
  expect parse("roe,salmon,".repeat(5) + "omelette", Menu(7), 10) fails :wrong_length(10, 11)
}

test "nobody is dressed to catch what they just lost" {
  for list in ["roe,roe,salmon,omelette", "salmon,roe,roe,omelette", "salmon,omelette,roe,roe"] {
    expect parse(list, Menu(7), 4) fails :same(:neighbors)
  }

  expect parse("roe,roe", Menu(7), 2) fails :same(:neighbors)
  expect parse("roe,salmon,roe", Menu(7), 3) fails :same(:ends)
}
