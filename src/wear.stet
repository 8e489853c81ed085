// The toppings that `--wear` names for a film's places, from left to right.
import ./menu { Menu, Plate, Topping }
import ./ring { Repeat, Ring }

pub type BadList =
  | not_on_menu(name: Text, toppings: List<Topping>)
  | wrong_length(place_count: Size, name_count: Size)
  | same(Repeat)

pub fn BadList.message(self) -> LogLine {
  match self {
    :not_on_menu(name, toppings) => {
      var line: LogLine = "names {name}, which isn't on this seed's menu:"
      for nth, topping in toppings {
        line.add(if nth == 0 { " {topping.name}" } else { ", {topping.name}" })
      }

      line
    }
    :wrong_length(place_count, name_count) =>
      "takes one name for each of the {place_count} places, but has {name_count}"
    :same(repeat) => repeat.message("names")
  }
}

// Gives each place's topping by the plate that has it on `menu`.
pub fn parse(list: Str, menu: Menu, place_count: Size) -> Ring {
  require 2 <= place_count <= 10

  spec names = list.split(',').list()
  claim succeeds
    == (names.size == place_count
      and (every name in names {
        any commuter in menu.commuters { commuter.topping.name == name }
      })
      and names[0] != names[place_count - 1]
      and every place in 1..place_count { names[place - 1] != names[place] })
  claim if succeeds {
    result.size == place_count
      and every place, owner in result { menu.commuters[owner].topping.name == names[place] }
  }

  owners = list.split(',').map(name => owner_of(name, menu))
  if owners.size != place_count { fail BadList.wrong_length(place_count, owners.size) }
  if ring.find_repeat(owners) is some(repeat) { fail BadList.same(repeat) }
  owners
}

fn owner_of(name: Str, menu: Menu) -> Plate {
  menu.commuters.find_where(commuter => commuter.topping.name == name)
    else fail BadList.not_on_menu(name, menu.commuters.map(commuter => commuter.topping))
}
