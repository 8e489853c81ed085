// The timetable of a rush hour: which frame of which sheet each place shows in each picture.
// What's proved of it is in rush_promises.stet.
part rush_promises, rush_lemmas

import ./flight { catch_lag }
import ./layout { Frame, frames_per_strip }
import ./menu { Menu, Plate, Swaps, Topping, plate_count }
import ./ring { Ring }
import ./strips { Act, Strip }

// How many hurrying loops there are in a round.
pub type Hurry = Int where 0 <= it <= 5

// `queue` gives each place's plate, and `owners` gives its starting topping. A topping's owner is
// the plate that has it on sheet 0.
pub data Rush { queue: Ring, hurry: Hurry, owners: Ring } where owners.size == queue.size

// Starts the plates in the toppings of the sheet that `swaps` names.
pub fn Rush.from_sheet(queue: Ring, hurry: Hurry, swaps: Swaps) -> Rush {
  claim result.queue == queue and result.hurry == hurry

  Rush { queue, hurry, owners: queue.map(plate => Plate((plate - swaps).floor_mod(plate_count))) }
}

// One frame of one of a seed's four sheets.
pub data Cue { sheet: Swaps, strip: Strip, frame: Frame }

// A round is a losing strip, a catching strip, and then the hurrying loops.
fn Rush.strips_per_round(self) -> Int { 2 + @hurry }

// Whose topping a place loses in a round. Each round passes them all one place on.
fn Rush.owner(self, place: Int, round: Int) -> Plate {
  @owners[(place - round).floor_mod(@queue.size)]
}

// The fewest rounds, at least one, after which every place wears its starting topping.
fn Rush.round_count(self) -> Int {
  claim 1 <= result <= @queue.size and @is_back_after(result)
  claim every fewer in 1..result { not @is_back_after(fewer) }

  for rounds in 1..@queue.size {
    if @is_back_after(rounds) { return rounds }
  }

  @queue.size
}

fn Rush.is_back_after(self, rounds: Size) -> Bool {
  claim result == every place, first in @owners { @owner(place, rounds) == first }

  for place, first in @owners {
    if @owner(place, rounds) != first { return false }
  }

  true
}

pub fn Rush.picture_count(self) -> Int {
  claim result == @round_count() * 12 * (2 + @hurry)

  @round_count() * @strips_per_round() * frames_per_strip
}

// How far a place has got since it began losing its starting topping. Earlier rounds are negative.
data Progress { round: Int, nth_strip: Size, frame: Frame }

fn Rush.progress(self, place: Int, picture: Int) -> Progress {
  time = picture - catch_lag * (@queue.size - 1 - place)
  played = time.floor_div(frames_per_strip)
  Progress {
    round: played.floor_div(@strips_per_round()),
    nth_strip: played.floor_mod(@strips_per_round()),
    frame: time.floor_mod(frames_per_strip),
  }
}

// The rush hour has no beginning or end, so this takes any picture. A film is one period of it.
pub fn Rush.cue(self, place: Int, picture: Int) -> Cue {
  require 0 <= place < @queue.size

  Progress { round, nth_strip, frame } = @progress(place, picture)
  plate = @queue[place]
  (lost, caught) = (@owner(place, round), @owner(place, round + 1))

  // A catch stays on the sheet of the loss, where every topping is `plate - lost` plates on.
  (worn, act) = match nth_strip {
    0 => (lost, Act.losing)
    1 => (lost, Act.catching((caught + plate - lost).floor_mod(plate_count)))
    else => (caught, Act.hurrying)
  }

  Cue { sheet: (plate - worn).floor_mod(plate_count), strip: Strip { plate, act }, frame }
}
