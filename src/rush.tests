import ./helpers { random_rush }
import ./queue

test "a film lasts the fewest rounds that bring every topping back" {
  (digits, rounds) = each(
    ("02", 2),
    ("0101", 2),
    ("0123", 4),
    ("0102", 4),
    ("20131", 5),
    ("012012012", 3),
    ("2013120131", 5),
    ("0101010101", 2),
    ("0101010102", 10),
  )

  expect Rush.from_sheet(queue.parse(digits), hurry: 0, swaps: 0).picture_count() == 24 * rounds
  expect Rush.from_sheet(queue.parse(digits), hurry: 5, swaps: 3).picture_count() == 84 * rounds

  // It's the toppings that count, and not the plates under them.
  plates = queue.parse("0101010101".first_bytes(digits.size - 1) + "2")
  expect Rush { queue: plates, hurry: 0, owners: queue.parse(digits) }.picture_count()
    == 24 * rounds
}

// Does it by hand: passes the toppings along until they're back, looks through the sheets for each
// strip, and pastes a place's strips end to end. Each reel starts with its place's first loss.
fn reels_by_hand(menu: Menu, rush: Rush, starting: List<Topping>) -> List<List<Cue>> {
  sheets = List.filled_by(4, swaps => menu.swapped(swaps))
  var worn: List<Topping> = starting, reels = rush.queue.map(_ => List<Cue>())
  loop {
    caught = [worn[worn.size - 1]] + worn[..worn.size - 1]
    for place, plate in rush.queue {
      sheet = sheets.find_where(sheet => sheet.commuters[plate].topping == worn[place])
        else panic("no sheet has the plate in that topping")
      next = sheets.find_where(next => next.commuters[plate].topping == caught[place])
        else panic("no sheet has the plate in that topping")
      var acts: List<(Int, Act)> = [
        (sheet, :losing),
        (sheet, :catching(sheets[sheet].plate_with(caught[place]))),
      ]
      for _ in 0..rush.hurry { acts.push((next, :hurrying)) }
      for (from, act) in acts {
        for frame in 0..12 {
          reels[place].push(Cue { sheet: from, strip: Strip { plate, act }, frame })
        }
      }
    }

    worn = caught
    if worn == starting { return reels }
  }
}

// `starting` gives each place's starting topping, by the plate that has it on sheet `swaps`.
fn expect_as_by_hand(rush: Rush, starting: Ring, swaps: Swaps) {
  toppings = starting.map(plate => Menu(7).swapped(swaps).commuters[plate].topping)
  var start = 0
  for place, reel in reverse reels_by_hand(Menu(7), rush, toppings) {
    expect rush.picture_count() == reel.size
    for at, cue in reel { expect rush.cue(place, (start + at) % reel.size) == cue }
    start += 6
  }
}

test "the timetable is the one that's worked out by hand" (seed: Int, swaps: Swaps) {
  rush = random_rush(seed)
  expect_as_by_hand(rush, rush.owners, swaps: 0)
  expect_as_by_hand(Rush.from_sheet(rush.queue, rush.hurry, swaps), rush.queue, swaps)
}

test "so it is when the queue repeats, even if a place starts more than a whole film late" {
  plates = queue.parse(each("0101010101", "012012012", "2013120131", "01230123"))
  swaps = each(0, 3)
  expect_as_by_hand(Rush.from_sheet(plates, hurry: each(0, 1, 5), swaps), plates, swaps)
}

test "so it is when only the plates repeat, or only the toppings" {
  (plates, owners) = each(("0101010101", "0123012312"), ("0123012312", "0101010101"))
  rush = Rush { queue: queue.parse(plates), hurry: each(0, 1, 5), owners: queue.parse(owners) }
  expect_as_by_hand(rush, rush.owners, swaps: 0)
}
