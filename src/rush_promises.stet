// What's proved of the timetable. Each proof is a promise in README.md, and takes its steps from
// rush_lemmas.stet. None of this is in the built program.
part of rush

// The topping that's seen in the cue's frame, where `menu` is sheet 0's. Only the proofs use it.
spec fn Cue.topping(self, menu: Menu) -> Topping { @strip.topping(menu.swapped(@sheet)) }

// The picture in which a place begins a round.
spec fn Rush.start_of(self, place: Int, round: Int) -> Int {
  6 * (@queue.size - 1 - place) + 12 * (2 + @hurry) * round
}

// A round is a loss, a catch and the hurrying loops.
pub proof fn rounds_run_on_time(rush: Rush, place: Int, round: Int, elapsed: Int) {
  require 0 <= place < rush.queue.size and 0 <= round < rush.queue.size
  require 0 <= elapsed < 12 * (2 + rush.hurry)

  spec cue = rush.cue(place, rush.start_of(place, round) + elapsed)
  claim cue.frame == elapsed % 12
  claim match cue.strip.act {
    :losing => elapsed < 12
    :catching(_) => 12 <= elapsed < 24
    :hurrying => 24 <= elapsed
  }

  progress_in_round(rush, place, round, elapsed)
}

// In the round that the rightmost place begins in picture 0, each place loses its starting topping.
pub proof fn first_loss(menu: Menu, rush: Rush, place: Int, frame: Frame) {
  require 0 <= place < rush.queue.size

  spec cue = rush.cue(place, rush.start_of(place, 0) + frame)
  claim cue.strip.act == :losing
  claim cue.topping(menu) == menu.commuters[rush.owners[place]].topping
}

// Starting in the toppings that a sheet gives the plates is the same as starting from that sheet.
pub proof fn same_toppings_same_rush(menu: Menu, rush: Rush, swaps: Swaps) {
  require menu.is_varied()
  require every place, plate in rush.queue {
    menu.commuters[rush.owners[place]].topping == menu.swapped(swaps).commuters[plate].topping
  }

  claim rush == Rush.from_sheet(rush.queue, rush.hurry, swaps)
}

// With `--swaps`, each place's first loss is on that sheet.
pub proof fn starts_on_sheet(queue: Ring, hurry: Hurry, swaps: Swaps, place: Int, frame: Frame) {
  require 0 <= place < queue.size

  spec rush = Rush.from_sheet(queue, hurry, swaps)
  claim rush.cue(place, rush.start_of(place, 0) + frame).sheet == swaps
}

// A topping is flying out of a place just when it's flying into the next, and it's the same one.
pub proof fn neighbors_hand_over(menu: Menu, rush: Rush, place: Int, picture: Int) {
  require 0 <= place < rush.queue.size - 1 and 0 <= picture < rush.picture_count()

  spec left = rush.cue(place, picture)
  spec right = rush.cue(place + 1, picture)
  spec is_leaving = left.strip.act == :losing and left.frame >= catch_lag
  claim right.frame == (left.frame + catch_lag) % frames_per_strip
  claim is_leaving == (right.strip.act is :catching(_) and right.frame < catch_lag)
  claim if is_leaving { right.topping(menu) == left.topping(menu) }

  // Both places are in the same round, so both cues show the same owner's topping.
  shows_owners_topping(menu, rush, place, picture)
  shows_owners_topping(menu, rush, place + 1, picture)
  neighbors_share_a_round(rush, place, picture)
}

// The leftmost place catches what the rightmost lost in the same round.
pub proof fn ends_hand_over(menu: Menu, rush: Rush, round: Int) {
  require 0 <= round < rush.queue.size

  spec last = rush.queue.size - 1
  spec thrown = rush.start_of(last, round)
  spec caught = rush.start_of(0, round) + frames_per_strip
  claim rush.cue(0, caught).topping(menu) == rush.cue(last, thrown).topping(menu)

  // Both cues show the same owner's topping.
  progress_in_round(rush, last, round, 0)
  progress_in_round(rush, 0, round, frames_per_strip)
  shows_owners_topping(menu, rush, last, thrown)
  shows_owners_topping(menu, rush, 0, caught)
}

// A place plays whole strips of its own plate, and only changes topping from a loss to a catch.
pub proof fn plays_on(menu: Menu, rush: Rush, place: Int, picture: Int) {
  require 0 <= place < rush.queue.size and 0 <= picture < rush.picture_count()

  spec now = rush.cue(place, picture)
  spec next = rush.cue(place, picture + 1)
  claim now.strip.plate == rush.queue[place]
  claim now.strip.act != :catching(now.strip.plate)
  claim next.frame == (now.frame + 1) % frames_per_strip
  claim if next.frame > 0 {
    next.sheet == now.sheet and next.strip == now.strip
  } else if now.strip.act == :losing {
    next.strip.act is :catching(_) and next.sheet == now.sheet
  } else {
    next.strip.act is :hurrying | :losing and next.topping(menu) == now.topping(menu)
  }

  progress_ticks(rush, place, picture)
  shows_owners_topping(menu, rush, place, picture)
  shows_owners_topping(menu, rush, place, picture + 1)
}

// Nobody catches the topping that they just lost.
pub proof fn catches_another(menu: Menu, rush: Rush, place: Int, picture: Int) {
  require menu.is_varied()
  require 0 <= place < rush.queue.size and 0 <= picture < rush.picture_count()

  spec now = rush.cue(place, picture)
  spec next = rush.cue(place, picture + 1)
  claim if now.strip.act == :losing and next.frame == 0 { next.topping(menu) != now.topping(menu) }

  plays_on(menu, rush, place, picture)
}

// The picture that would come after the last is the first.
pub proof fn film_loops(rush: Rush, place: Int) {
  require 0 <= place < rush.queue.size
  claim rush.cue(place, rush.picture_count()) == rush.cue(place, 0)

  progress_in_film(rush, place)

  // A cue depends on its round only through what's lost and what's caught.
  spec first = rush.progress(place, 0)
  owners_repeat(rush, place, first.round)
  owners_repeat(rush, place, first.round + 1)
}
