// Everything that the seed decides.
import random
import ./flight { Degrees, Rise, Throw }
import ./layout { Frame, frames_per_strip }
import ./picture { Color, rgb }
import ./roe

pub const plate_count = 4

// A plate's place on the menu.
pub type Plate = Int where 0 <= it < plate_count

// `tumble` is how far it turns in each frame of a flight, and `weight` is the share of its height
// that the rice loses under it.
pub table Topping | tumble: Degrees | weight: F64 {
  salmon          | 0               | 0.58
  omelette        | 45              | 0.7
  roe             | 0               | 0.52
  prawn           | -45             | 0.56
  octopus         | 0               | 0.6
  mackerel        | 0               | 0.64
}

const specials: List<Topping> = [:prawn, :octopus, :mackerel]

// Who the rice is.
pub type Persona = clerk | boss | diva | coach | intern | poet

// It takes a whole number of bounces to fill a hurrying loop.
pub type Bounces = Int where 2 <= it <= 3

// How the rice hurries. `spring` is how high it hops, and `stoop` how far it leans, in pixels.
pub data Gait { bounces: Bounces, head_start: Frame, spring: F64, stoop: F64 }

pub data Commuter { persona: Persona, glaze: Color, gait: Gait, topping: Topping }
pub type Commuters = List<Commuter> where it.size == plate_count

pub data Menu {
  seed: Int,
  swaps: Swaps = 0,  // which of the seed's four sheets this is
  board: Color,
  special: Topping,
  commuters: Commuters,
  eggs: List<roe.Egg>,
  rise: Rise,
  tilt: Degrees,
}

const boards = [rgb(0x226470), rgb(0x30528c), rgb(0x2c654e), rgb(0x584078)]

const glazes = [
  rgb(0x4f9fd8),
  rgb(0x63b56a),
  rgb(0xf6b93b),
  rgb(0xb58ae0),
  rgb(0x4cc9bd),
  rgb(0xf59ab5),
]

// No two plates have the same topping.
pub spec fn Menu.is_varied(self) -> Bool {
  every a in 0..plate_count {
    every b in 0..a { @commuters[a].topping != @commuters[b].topping }
  }
}

pub fn Menu.new(seed: Int) -> Menu {
  claim result.is_varied()

  var rng = random.new(seed)
  special = specials[rng.below(specials.size)]
  var toppings: List<Topping> = [:salmon, :omelette, :roe, special]
  rng.shuffle(edit toppings)
  personas = rng.sample(Persona.all, plate_count)
  colors = rng.sample(glazes, plate_count)
  Menu {
    seed,
    board: boards[rng.below(boards.size)],
    special,
    commuters: List.filled_by(plate_count, plate => Commuter {
      persona: personas[plate],
      glaze: colors[plate],
      gait: pick_gait(edit rng),
      topping: toppings[plate],
    }),
    eggs: roe.lay(edit rng),
    rise: rng.between(18, 24),
    tilt: rng.between(-14, 14),
  }
}

pub type Swaps = Int where 0 <= it < plate_count

// The same commuters, after each has passed its topping to the next plate `swaps` times.
pub fn Menu.swapped(self, swaps: Swaps) -> Menu {
  claim every plate in 0..plate_count {
    result.commuters[(plate + swaps) % plate_count].topping == @commuters[plate].topping
  }

  claim result.swaps == (@swaps + swaps) % plate_count

  // Nothing else changes, so a plate can go on from one sheet to the other.
  claim identical(self, Menu { ..result, swaps: @swaps, commuters: @commuters })
  claim every plate, before in @commuters {
    identical(before, Commuter { ..result.commuters[plate], topping: before.topping })
  }

  commuters = List.filled_by(plate_count, plate => Commuter {
    ..@commuters[plate],
    topping: @commuters[(plate + plate_count - swaps) % plate_count].topping,
  })

  Menu { ..self, swaps: (@swaps + swaps) % plate_count, commuters }
}

pub fn Menu.plate_with(self, topping: Topping) -> Plate {
  @commuters.find_where(commuter => commuter.topping == topping) else panic("it's not on the menu")
}

// A throw depends on the topping, and not on who loses it or who catches it.
pub fn Menu.throw(self, topping: Topping) -> Throw {
  Throw { rise: @rise, tilt: @tilt, tumble: topping.tumble }
}

fn pick_gait(edit rng: random.Rng) -> Gait {
  Gait {
    bounces: if rng.chance(0.7) { 2 } else { 3 },
    head_start: rng.below(frames_per_strip),
    spring: 4 + 5 * rng.float(),
    stoop: 3 + 7 * rng.float(),
  }
}
