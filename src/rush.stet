// The timetable of a rush hour: which frame of which sheet each place shows in each picture.
import ./flight { catch_lag }
import ./layout { Frame, frames_per_strip }
import ./menu { Menu, Plate, Swaps, Topping, plate_count }
import ./ring { Ring }
import ./strips { Act, Strip }

// How many hurrying loops there are in a round.
pub type Hurry = Int where 0 <= it <= 5

// `queue` gives each place's plate, and `owners` gives its starting topping. A topping's owner is
// the plate that has it on sheet 0.
pub data Rush { queue: Ring, hurry: Hurry, owners: Ring } where owners.size == queue.size

// Starts the plates in the toppings of the sheet that `swaps` names.
pub fn Rush.from_sheet(queue: Ring, hurry: Hurry, swaps: Swaps) -> Rush {
  claim result.queue == queue and result.hurry == hurry

  Rush { queue, hurry, owners: queue.map(plate => Plate((plate - swaps).floor_mod(plate_count))) }
}

// One frame of one of a seed's four sheets.
pub data Cue { sheet: Swaps, strip: Strip, frame: Frame }

// A round is a losing strip, a catching strip, and then the hurrying loops.
fn Rush.strips_per_round(self) -> Int { 2 + @hurry }

// Whose topping a place loses in a round. Each round passes them all one place on.
fn Rush.owner(self, place: Int, round: Int) -> Plate {
  @owners[(place - round).floor_mod(@queue.size)]
}

// The fewest rounds, at least one, after which every place wears its starting topping.
fn Rush.round_count(self) -> Int {
  claim 1 <= result <= @queue.size and @is_back_after(result)
  claim every fewer in 1..result { not @is_back_after(fewer) }

  for rounds in 1..@queue.size {
    if @is_back_after(rounds) { return rounds }
  }

  @queue.size
}

fn Rush.is_back_after(self, rounds: Size) -> Bool {
  claim result == every place, first in @owners { @owner(place, rounds) == first }

  for place, first in @owners {
    if @owner(place, rounds) != first { return false }
  }

  true
}

pub fn Rush.picture_count(self) -> Int {
  claim result == @round_count() * 12 * (2 + @hurry)

  @round_count() * @strips_per_round() * frames_per_strip
}

// How far a place has got since it began losing its starting topping. Earlier rounds are negative.
data Progress { round: Int, nth_strip: Size, frame: Frame }

fn Rush.progress(self, place: Int, picture: Int) -> Progress {
  time = picture - catch_lag * (@queue.size - 1 - place)
  played = time.floor_div(frames_per_strip)
  Progress {
    round: played.floor_div(@strips_per_round()),
    nth_strip: played.floor_mod(@strips_per_round()),
    frame: time.floor_mod(frames_per_strip),
  }
}

// The rush hour has no beginning or end, so this takes any picture. A film is one period of it.
pub fn Rush.cue(self, place: Int, picture: Int) -> Cue {
  require 0 <= place < @queue.size

  Progress { round, nth_strip, frame } = @progress(place, picture)
  plate = @queue[place]
  (lost, caught) = (@owner(place, round), @owner(place, round + 1))

  // A catch stays on the sheet of the loss, where every topping is `plate - lost` plates on.
  (worn, act) = match nth_strip {
    0 => (lost, Act.losing)
    1 => (lost, Act.catching((caught + plate - lost).floor_mod(plate_count)))
    else => (caught, Act.hurrying)
  }

  Cue { sheet: (plate - worn).floor_mod(plate_count), strip: Strip { plate, act }, frame }
}

// The topping that's seen in the cue's frame, where `menu` is sheet 0's.
fn Cue.topping(self, menu: Menu) -> Topping { @strip.topping(menu.swapped(@sheet)) }

// The picture in which a place begins a round.
spec fn Rush.start_of(self, place: Int, round: Int) -> Int {
  6 * (@queue.size - 1 - place) + 12 * (2 + @hurry) * round
}

// A round is a loss, a catch and the hurrying loops.
pub proof fn rounds_run_on_time(rush: Rush, place: Int, round: Int, elapsed: Int) {
  require 0 <= place < rush.queue.size and 0 <= round < rush.queue.size
  require 0 <= elapsed < 12 * (2 + rush.hurry)

  spec cue = rush.cue(place, rush.start_of(place, round) + elapsed)
  claim cue.frame == elapsed % 12
  claim match cue.strip.act {
    :losing => elapsed < 12
    :catching(_) => 12 <= elapsed < 24
    :hurrying => 24 <= elapsed
  }

  progress_in_round(rush, place, round, elapsed)
}

// In the round that the rightmost place begins in picture 0, each place loses its starting topping.
pub proof fn first_loss(menu: Menu, rush: Rush, place: Int, frame: Frame) {
  require 0 <= place < rush.queue.size

  spec cue = rush.cue(place, rush.start_of(place, 0) + frame)
  claim cue.strip.act == :losing
  claim cue.topping(menu) == menu.commuters[rush.owners[place]].topping
}

// Starting in the toppings that a sheet gives the plates is the same as starting from that sheet.
pub proof fn same_toppings_same_rush(menu: Menu, rush: Rush, swaps: Swaps) {
  require menu.is_varied()
  require every place, plate in rush.queue {
    menu.commuters[rush.owners[place]].topping == menu.swapped(swaps).commuters[plate].topping
  }

  claim rush == Rush.from_sheet(rush.queue, rush.hurry, swaps)
}

// With `--swaps`, each place's first loss is on that sheet.
pub proof fn starts_on_sheet(queue: Ring, hurry: Hurry, swaps: Swaps, place: Int, frame: Frame) {
  require 0 <= place < queue.size

  spec rush = Rush.from_sheet(queue, hurry, swaps)
  claim rush.cue(place, rush.start_of(place, 0) + frame).sheet == swaps
}

proof fn progress_in_round(rush: Rush, place: Int, round: Int, elapsed: Int) {
  require 0 <= place < rush.queue.size and 0 <= round < rush.queue.size
  require 0 <= elapsed < 12 * (2 + rush.hurry)
  claim rush.progress(place, rush.start_of(place, round) + elapsed)
    == Progress { round, nth_strip: elapsed / 12, frame: elapsed % 12 }
}

// A place loses the topping that has reached it by this round, and then has the next round's.
proof fn shows_owners_topping(menu: Menu, rush: Rush, place: Int, picture: Size) {
  require 0 <= place < rush.queue.size

  spec at = rush.progress(place, picture)
  spec owner = rush.owner(place, if at.nth_strip == 0 { at.round } else { at.round + 1 })
  claim rush.cue(place, picture).topping(menu) == menu.commuters[owner].topping
}

// A topping is flying out of a place just when it's flying into the next, and it's the same one.
pub proof fn neighbors_hand_over(menu: Menu, rush: Rush, place: Int, picture: Int) {
  require 0 <= place < rush.queue.size - 1 and 0 <= picture < rush.picture_count()

  spec left = rush.cue(place, picture)
  spec right = rush.cue(place + 1, picture)
  spec is_leaving = left.strip.act == :losing and left.frame >= catch_lag
  claim right.frame == (left.frame + catch_lag) % frames_per_strip
  claim is_leaving == (right.strip.act is :catching(_) and right.frame < catch_lag)
  claim if is_leaving { right.topping(menu) == left.topping(menu) }

  // Both places are in the same round, so both cues show the same owner's topping.
  shows_owners_topping(menu, rush, place, picture)
  shows_owners_topping(menu, rush, place + 1, picture)
  prove if is_leaving {
    rush.progress(place, picture).round == rush.progress(place + 1, picture).round
  } by {
    cases rush.hurry
  }
}

// The leftmost place catches what the rightmost lost in the same round.
pub proof fn ends_hand_over(menu: Menu, rush: Rush, round: Int) {
  require 0 <= round < rush.queue.size

  spec last = rush.queue.size - 1
  spec thrown = rush.start_of(last, round)
  spec caught = rush.start_of(0, round) + frames_per_strip
  claim rush.cue(0, caught).topping(menu) == rush.cue(last, thrown).topping(menu)

  // Both cues show the same owner's topping.
  progress_in_round(rush, last, round, 0)
  progress_in_round(rush, 0, round, frames_per_strip)
  shows_owners_topping(menu, rush, last, thrown)
  shows_owners_topping(menu, rush, 0, caught)
}

// A place plays whole strips of its own plate, and only changes topping from a loss to a catch.
pub proof fn plays_on(menu: Menu, rush: Rush, place: Int, picture: Int) {
  require 0 <= place < rush.queue.size and 0 <= picture < rush.picture_count()

  spec now = rush.cue(place, picture)
  spec next = rush.cue(place, picture + 1)
  claim now.strip.plate == rush.queue[place]
  claim now.strip.act != :catching(now.strip.plate)
  claim next.frame == (now.frame + 1) % frames_per_strip
  claim if next.frame > 0 {
    next.sheet == now.sheet and next.strip == now.strip
  } else if now.strip.act == :losing {
    next.strip.act is :catching(_) and next.sheet == now.sheet
  } else {
    next.strip.act is :hurrying | :losing and next.topping(menu) == now.topping(menu)
  }

  spec from = rush.progress(place, picture)
  spec to = rush.progress(place, picture + 1)
  prove if to.frame > 0 {
    to.round == from.round and to.nth_strip == from.nth_strip
  } else if from.nth_strip <= rush.hurry {
    to.round == from.round and to.nth_strip == from.nth_strip + 1
  } else {
    to.round == from.round + 1 and to.nth_strip == 0
  } by {
    cases rush.hurry
  }

  shows_owners_topping(menu, rush, place, picture)
  shows_owners_topping(menu, rush, place, picture + 1)
}

// Nobody catches the topping that they just lost.
pub proof fn catches_another(menu: Menu, rush: Rush, place: Int, picture: Int) {
  require menu.is_varied()
  require 0 <= place < rush.queue.size and 0 <= picture < rush.picture_count()

  spec now = rush.cue(place, picture)
  spec next = rush.cue(place, picture + 1)
  claim if now.strip.act == :losing and next.frame == 0 { next.topping(menu) != now.topping(menu) }

  plays_on(menu, rush, place, picture)
}

// The picture that would come after the last is the first.
pub proof fn film_loops(rush: Rush, place: Int) {
  require 0 <= place < rush.queue.size
  claim rush.cue(place, rush.picture_count()) == rush.cue(place, 0)

  spec first = rush.progress(place, 0)
  prove rush.progress(place, rush.picture_count())
      == Progress { ..first, round: first.round + rush.round_count() } by {
    cases rush.hurry
  }

  // A cue depends on its round only through what's lost and what's caught.
  owners_repeat(rush, place, first.round)
  owners_repeat(rush, place, first.round + 1)
}

// The bound on `round` only keeps the sums from overflowing.
proof fn owners_repeat(rush: Rush, place: Int, round: Int) {
  require 0 <= place < rush.queue.size and -100 <= round <= 100
  claim rush.owner(place, round + rush.round_count()) == rush.owner(place, round)

  spec origin = (place - round).floor_mod(rush.queue.size)
  prove (origin - rush.round_count()).floor_mod(rush.queue.size)
    == (place - round - rush.round_count()).floor_mod(rush.queue.size)
}
