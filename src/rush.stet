// The timetable of a rush hour: which frame of which sheet each place shows in each picture.
import ./flight { catch_lag }
import ./layout { Frame, frames_per_strip }
import ./menu { Plate, Swaps, plate_count }
import ./queue { Queue }
import ./strips { Act, Strip }

// How many hurrying loops there are in a round.
pub type Hurry = Int where 0 <= it <= 5

// Plates start in the toppings of the sheet that `swaps` names.
pub data Rush { queue: Queue, hurry: Hurry, swaps: Swaps }

// One frame of one of a seed's four sheets.
pub data Cue { sheet: Swaps, strip: Strip, frame: Frame }

// A round is a losing strip, a catching strip, and then the hurrying loops.
fn Rush.strips_per_round(self) -> Int { 2 + @hurry }

// Whose starting topping a place loses in a round. Each round passes them all one place on.
fn Rush.owner(self, place: Int, round: Int) -> Plate {
  @queue[(place - round).floor_mod(@queue.size)]
}

// The fewest rounds, at least one, after which every place wears its starting topping.
fn Rush.round_count(self) -> Int {
  for rounds in 1..@queue.size {
    if @is_back_after(rounds) { return rounds }
  }

  @queue.size
}

fn Rush.is_back_after(self, rounds: Int) -> Bool {
  for place, plate in @queue {
    if @owner(place, rounds) != plate { return false }
  }

  true
}

pub fn Rush.picture_count(self) -> Int { @round_count() * @strips_per_round() * frames_per_strip }

// The rush hour has no beginning or end, so this takes any picture. A film is one period of it.
pub fn Rush.cue(self, place: Int, picture: Int) -> Cue {
  require 0 <= place < @queue.size

  // A place counts time from when it begins losing its starting topping.
  time = picture - catch_lag * (@queue.size - 1 - place)
  played = time.floor_div(frames_per_strip)
  round = played.floor_div(@strips_per_round())
  @cue_in_round(
    place,
    round,
    played.floor_mod(@strips_per_round()),
    time.floor_mod(frames_per_strip),
  )
}

fn Rush.cue_in_round(self, place: Int, round: Int, nth_strip: Int, frame: Frame) -> Cue {
  plate = @queue[place]
  (lost, caught) = (@owner(place, round), @owner(place, round + 1))

  // A catch stays on the sheet of the loss, where every topping is `plate - lost` plates on.
  (worn, act) = match nth_strip {
    0 => (lost, Act.losing)
    1 => (lost, Act.catching((caught + plate - lost).floor_mod(plate_count)))
    else => (caught, Act.hurrying)
  }

  Cue { sheet: (@swaps + plate - worn).floor_mod(plate_count), strip: Strip { plate, act }, frame }
}
