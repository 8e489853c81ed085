// Which strip each row of the sheet holds.
import ./layout { Row, strip_count }
import ./menu { Menu, Plate, Topping, plate_count }

// `catching` names the plate whose topping is coming.
pub type Act = hurrying | losing | catching(Plate)

pub data Strip { plate: Plate, act: Act }

// The one topping that's seen in the strip.
pub fn Strip.topping(self, menu: Menu) -> Topping {
  menu.commuters[if @act is :catching(thrower) { thrower } else { @plate }].topping
}

const strips_per_plate = plate_count + 1

pub fn strip_in(row: Row) -> Strip {
  // Nobody is flattened by their own topping.
  claim result.act != :catching(result.plate)

  plate = row / strips_per_plate
  act: Act = match row % strips_per_plate {
    0 => :hurrying
    1 => :losing
    nth => :catching(if nth - 2 < plate { nth - 2 } else { nth - 1 })
  }

  Strip { plate, act }
}

pub fn Strip.row(self) -> Row {
  require @act != :catching(@plate)
  claim strip_in(result) == self

  nth = match @act {
    :hurrying => 0
    :losing => 1
    :catching(thrower) => if thrower < @plate { thrower + 2 } else { thrower + 1 }
  }

  @plate * strips_per_plate + nth
}

// Each plate hurries, loses its topping, and is flattened by each of the others'.
pub proof fn every_strip_has_a_row(strip: Strip) {
  require strip.act != :catching(strip.plate)
  claim any row in 0..strip_count { strip_in(row) == strip }
}

pub proof fn no_strip_has_two_rows(a: Row, b: Row) {
  claim if strip_in(a) == strip_in(b) { a == b }
}
