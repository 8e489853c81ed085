// The steps that rush_promises.stet's proofs take. None is a promise by itself.
part of rush

// How far a place has got, `elapsed` pictures after it begins a round.
proof fn progress_in_round(rush: Rush, place: Int, round: Int, elapsed: Int) {
  require 0 <= place < rush.queue.size and 0 <= round < rush.queue.size
  require 0 <= elapsed < 12 * (2 + rush.hurry)
  claim rush.progress(place, rush.start_of(place, round) + elapsed)
    == Progress { round, nth_strip: elapsed / 12, frame: elapsed % 12 }
}

// A place loses the topping that has reached it by this round, and then has the next round's.
proof fn shows_owners_topping(menu: Menu, rush: Rush, place: Int, picture: Size) {
  require 0 <= place < rush.queue.size

  spec at = rush.progress(place, picture)
  spec owner = rush.owner(place, if at.nth_strip == 0 { at.round } else { at.round + 1 })
  claim rush.cue(place, picture).topping(menu) == menu.commuters[owner].topping
}

// While a topping crosses between two places, both are in the same round.
proof fn neighbors_share_a_round(rush: Rush, place: Int, picture: Int) {
  require 0 <= place < rush.queue.size - 1 and 0 <= picture < rush.picture_count()

  spec left = rush.progress(place, picture)
  spec right = rush.progress(place + 1, picture)
  claim if left.nth_strip == 0 and left.frame >= catch_lag { left.round == right.round }
}

// Each picture takes a place on by a frame, or else to the next strip, or else to the next round.
proof fn progress_ticks(rush: Rush, place: Int, picture: Int) {
  require 0 <= place < rush.queue.size and 0 <= picture < rush.picture_count()

  spec from = rush.progress(place, picture)
  spec to = rush.progress(place, picture + 1)
  claim if to.frame > 0 {
    to.round == from.round and to.nth_strip == from.nth_strip
  } else if from.nth_strip <= rush.hurry {
    to.round == from.round and to.nth_strip == from.nth_strip + 1
  } else {
    to.round == from.round + 1 and to.nth_strip == 0
  }
}

// A whole film takes a place to the same point in a later round.
proof fn progress_in_film(rush: Rush, place: Int) {
  require 0 <= place < rush.queue.size

  spec first = rush.progress(place, 0)
  spec last = rush.progress(place, rush.picture_count())
  claim last == Progress { ..first, round: first.round + rush.round_count() }
}

// A place has the same topping a whole film later. The bound on `round` only keeps the sums from
// overflowing.
proof fn owners_repeat(rush: Rush, place: Int, round: Int) {
  require 0 <= place < rush.queue.size and -100 <= round <= 100
  claim rush.owner(place, round + rush.round_count()) == rush.owner(place, round)

  spec origin = (place - round).floor_mod(rush.queue.size)
  prove (origin - rush.round_count()).floor_mod(rush.queue.size)
    == (place - round - rush.round_count()).floor_mod(rush.queue.size)
}
