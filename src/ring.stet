// The rule that keeps anybody in a film from catching what they just lost.
import ./menu { Plate }

// A plate for each of a film's places, from left to right: either the one that rides there, or the
// one whose topping starts there. Each place catches from the one before it, and the first from the
// last, so no plate may follow itself around the ring.
pub type Ring = List<Plate>
  where 2 <= it.size <= 10
    and it[0] != it[it.size - 1]
    and every place in 1..it.size { it[place - 1] != it[place] }

// Where a plate follows itself.
pub table Repeat | which: LogLine {
  neighbors      | "neighboring"
  ends           | "its first and last"
}

// `items` is what the user wrote for the places, such as "digits".
pub fn Repeat.message(self, items: LogLine) -> LogLine {
  "needs {@which} {items} to differ, or a plate would catch what it just lost"
}

pub fn find_repeat(plates: [Plate]) -> Repeat? {
  require plates.size >= 2

  for place in 1..plates.size {
    if plates[place - 1] == plates[place] { return :neighbors }
  }

  if plates[0] == plates[plates.size - 1] { :ends } else { none }
}
