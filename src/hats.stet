// Puts toppings on heads.
import ./acting { Pose, rice_height }
import ./drawing { Drawing }
import ./geometry { Point, point, wave }
import ./menu { Menu, Topping }
import ./roe
import ./toppings { Flex }

// Where a topping is, and what shape it's in.
data Perch { place: Point, tilt: F64, flex: Flex }

// A topping on top of the rice, whose bounce has got as far as `time`.
pub fn worn(menu: Menu, topping: Topping, pose: Pose, time: F64) -> Drawing {
  perch = perch_on(pose, time)
  draw(menu, topping, perch.flex).placed(perch.place, perch.tilt)
}

fn perch_on(pose: Pose, time: F64) -> Perch {
  Perch {
    place: pose.on_rice(point(0, -rice_height)) - point(0, 5 + 1.5 * wave(time - 0.2)),
    tilt: pose.tip + pose.lean * 0.4 - 3,
    flex: Flex { droop: 30 + 12 * wave(time - 0.1), ripple: 6, time },
  }
}

fn draw(menu: Menu, topping: Topping, flex: Flex) -> Drawing {
  match topping {
    :salmon => toppings.salmon(flex)
    :omelette => toppings.omelette()
    :prawn => toppings.prawn(flex)
    :octopus => toppings.octopus(flex)
    :mackerel => toppings.mackerel(flex)
    :roe => {
      var heap = Drawing {}
      for egg in menu.eggs { heap.add(roe.egg().placed(egg.nest)) }
      heap
    }
  }
}
