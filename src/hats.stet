// Draws a topping wherever it is: on a head or in the air.
import ./acting { Pose, rice_height }
import ./drawing { Drawing }
import ./flight { Delay, Spot, Stage }
import ./geometry { direction, point, wave }
import ./layout { frame_height }
import ./menu { Menu, Topping }
import ./palette
import ./roe { Egg }
import ./toppings { Flex, Slab }

// A part of a topping that flies by itself.
pub type Piece = whole(Slab) | egg(Egg)

pub fn pieces(menu: Menu, topping: Topping) -> List<Piece> {
  // No egg is left out, or drawn twice.
  claim if topping == :roe {
    result.size == menu.eggs.size
      and every at, egg in menu.eggs { result[at] is :egg(listed) and identical(listed, egg) }
  } else {
    result is [:whole(slab)] and slab.name == topping.name
  }

  match topping {
    :roe => menu.eggs.map(egg => Piece.egg(egg))
    :salmon => [:whole(:salmon)]
    :omelette => [:whole(:omelette)]
    :prawn => [:whole(:prawn)]
    :octopus => [:whole(:octopus)]
    :mackerel => [:whole(:mackerel)]
  }
}

pub fn Piece.delay(self) -> Delay {
  if self is :egg(egg) and egg.is_late { 3 } else { 0 }
}

// The piece on top of the rice, whose bounce has got as far as `time`.
pub fn Piece.worn(self, pose: Pose, time: F64) -> Drawing {
  place =
    pose.on_rice(point(0, -rice_height)) - point(0, 5 + 4 * pose.splat + 1.5 * wave(time - 0.2))
  tilt = pose.tip + pose.lean * 0.4 - 3
  spread = point(1 + 0.28 * pose.splat, 1 - 0.22 * pose.splat)
  match self {
    :whole(slab) => {
      droop = geometry.mix(30 + 12 * wave(time - 0.1), 14, pose.splat)
      give = if slab == :omelette { point(1, 1) } else { spread }
      slab.draw(Flex { droop, ripple: 6, time }).warped(spot => spot * give).placed(place, tilt)
    }
    :egg(egg) => egg.draw().placed(place + (egg.nest * spread * spread).rotate(direction(tilt)))
  }
}

// This is given nothing about the strip, so it draws the same thing in both of them.
pub fn Piece.flying(self, spot: Spot) -> Drawing {
  place = point(F64(spot.x), F64(frame_height - spot.height))
  tilt = F64(spot.tilt)
  match self {
    :whole(slab) => {
      flex = flex_in_flight(slab, spot.stage)

      // A curled topping turns about its center of gravity, which is inside the curl.
      balanced = slab.draw(flex).placed(point(0, -0.16 * flex.droop))
      var piece = streaks(48, [-9, 6]).placed(place)
      piece.add(balanced.placed(place, tilt))
      piece
    }
    :egg(egg) => {
      var piece = egg.draw()
      if egg.is_late {
        piece.add(if spot.stage == 0 { alarm() } else { streaks(11, [-4, 3]) })
      }

      piece.placed(place + egg.in_flight(spot.stage).rotate(direction(tilt)))
    }
  }
}

fn flex_in_flight(slab: Slab, stage: Stage) -> Flex {
  time = F64(stage)
  match slab {
    :salmon => Flex { droop: 38 * wave(time * 0.3 + 0.4), ripple: 46, time: time * 0.3 }
    :prawn => Flex { droop: 75 + 35 * wave(time / 3) }
    :octopus => Flex { droop: -45 * wave(time / 5), ripple: 30, time: time / 3 }
    :mackerel => Flex { droop: 42 * wave(time / 2 + 0.25), ripple: 10, time: time / 4 }
    :omelette => Flex {}
  }
}

// Lines in the air that begin `behind` pixels to the left of the origin.
fn streaks(behind: F64, heights: [F64]) -> Drawing {
  var streaks = Drawing {}
  for y in heights {
    streaks.flick([point(-behind, y), point(-behind - 17, y + 1)], 3, palette.cream)
  }

  streaks
}

// An exclamation mark over an egg that has just noticed that it's alone.
fn alarm() -> Drawing {
  var mark = Drawing {}
  mark.flick([point(5, -35), point(2, -20)], 6, palette.cream)
  mark.dot(point(1, -15), 2.3, palette.cream)
  mark
}
