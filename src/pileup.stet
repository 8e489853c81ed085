// The sample along the bottom: frames from the strips, chained along one belt, and then a heap of
// everybody who got to the end of the line.
import random
import ./acting { Mood, Pose }
import ./commuter
import ./drawing { Drawing }
import ./effects
import ./geometry { point }
import ./hats
import ./layout { Frame, Panel, frame_height, frame_width }
import ./lettering
import ./menu { Menu, plate_count }
import ./palette
import ./scene
import ./strips { Strip }
import ./track

const zoom = 1.2
const heap_middle = 1786.0

pub fn draw(menu: Menu) -> Drawing {
  area = Panel.pileup.area()
  var pileup = track.belt((F64(area.width) / zoom).to_int() else panic("it's a small number"), 0)
  pileup.add(lettering.headline("PILEUP!", 38).placed(point(150, 0), -4))
  pileup.add(lettering.plain("EXPECT DELAYS", 15, palette.cream).placed(point(385, -12), -4))
  pileup.add(chain(menu))
  pileup.add(heap(menu).placed(point(heap_middle, acting.plate_home.y)))
  pileup.placed(point(0, F64(area.height) / zoom - frame_height)).scaled(zoom)
}

// One moment of a rush hour, from left to right. Each thrower is followed by its catcher.
fn moment(menu: Menu) -> List<(Strip, Frame)> {
  (salmon, omelette, eggs) =
    (menu.plate_with(:salmon), menu.plate_with(:omelette), menu.plate_with(:roe))
  special = menu.plate_with(menu.special)
  [
    (Strip { plate: special, act: :hurrying }, 0),
    (Strip { plate: omelette, act: :losing }, 3),
    (Strip { plate: salmon, act: :losing }, 9),
    (Strip { plate: special, act: :catching(salmon) }, 3),
    (Strip { plate: eggs, act: :losing }, 8),
    (Strip { plate: omelette, act: :catching(eggs) }, 2),
    (Strip { plate: salmon, act: :catching(omelette) }, 6),
  ]
}

fn chain(menu: Menu) -> Drawing {
  var junctions = Drawing {}, figures = Drawing {}, air = Drawing {}, lefts = List<F64>()
  for slot, (strip, frame) in moment(menu) {
    corner = point(F64(slot * frame_width), 0)
    figures.add(scene.figure(menu, strip, frame).placed(corner))
    if strip.act == :losing {
      // Two plates can be at one junction, and a catcher's topping is the one that's drawn here.
      lefts.push_unique(corner.x + track.junction_x(frame))
      air.add(scene.airborne(menu, strip, frame).placed(corner))
    }
  }

  for left in lefts { junctions.add(track.junction(left)) }
  junctions.add(figures)
  junctions.add(air)
  junctions
}

// The places in the heap, from the back to the front.
table Berth | x: F64 | y: F64 | tip: F64 | stretch: F64 | mood: Mood {
  vaulting  | -188   | -70    | 32       | 1.1          | :wailing
  climbing  | -62    | -66    | -16      | 0.95         | :alarmed
  perched   | 52     | -72    | 9        | 1            | :pleased
  capsized  | 168    | -128   | 158      | 1.05         | :wailing
  arriving  | -352   | -3     | -9       | 1.05         | :alarmed
  rammed    | -226   | -2     | 14       | 0.85         | :wincing
  trodden   | -108   | 2      | -5       | 0.62         | :flattened
  buried    | 8      | 3      | 4        | 0.66         | :bereft
  wedged    | 122    | -2     | -12      | 0.8          | :puzzled
  first_in  | 226    | -14    | -28      | 0.85         | :wincing
}

// Its origin is in the middle, on the belt. Nobody in it has the right topping.
fn heap(menu: Menu) -> Drawing {
  var rng = random.stream(menu.seed, 1), crash = Drawing {}
  blast = effects.star(19, 0.72).map(tip => point(tip.x * 325, min(tip.y * 146, 8)))
  crash.fill(blast, menu.board.mix(palette.shadow, 0.55))
  crash.line(blast, 4, palette.gold)

  var heap = crash.placed(point(0, -14)).shadowed(6)
  heap.add(track.barrier().scaled(1.5).placed(point(300, 8), 14).shadowed())
  first = rng.below(plate_count)
  for nth, berth in Berth.all {
    plate = (first + nth) % plate_count

    // Each round of plates has passed its hats one more place along.
    owner = (plate + 1 + nth / plate_count) % plate_count
    pose = Pose {
      place: point(berth.x, berth.y),
      tip: berth.tip + 8 * rng.float() - 4,
      spin: 360 * rng.float(),
      lean: 16 * rng.float() - 6,
      stretch: berth.stretch,
      back_arm: 50 * rng.float(),
      front_arm: 60 * rng.float(),
      mood: berth.mood,
    }

    var figure = commuter.draw(menu.commuters[plate], pose)
    for piece in hats.pieces(menu, menu.commuters[owner].topping) {
      figure.add(piece.worn(pose, 0))
    }

    heap.add(figure.shadowed())
  }

  heap
}
