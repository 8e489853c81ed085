import ./helpers { expect_shows, painted, random_rush }
import ./scene

test "each place shows its cue's frame, pixel for pixel" (seed: Int, at: u16) {
  rush = random_rush(seed)
  picture = at % rush.picture_count()
  shown = paint(seed, rush, picture)
  expect shown.width == 192 * rush.queue.size
  for place in 0..rush.queue.size {
    cue = rush.cue(place, picture)
    menu = Menu(seed).swapped(cue.sheet)
    expect shown.rows.map(row => copy row[192 * place..192 * (place + 1)])
      == painted(scene.frame(menu, cue.strip, cue.frame), board: menu.board).rows
  }
}

type DiskFull {}

test "a film stops at the first picture that can't be written" {
  var offered = 0
  expect play(7, Rush.from_sheet([0, 2], hurry: 2, swaps: 0), _ => {
    offered += 1
    if offered == 2 { fail DiskFull {} }
  }) fails DiskFull {}

  expect offered == 2
}

test "a topping is whole as it crosses between places, which may be from different sheets" (
  seed: Int,
  at: u8,
) {
  rush = random_rush(seed)
  place = at % (rush.queue.size - 1)

  // It's astride the edge in frame 8 of the losing strip.
  picture = (6 * (rush.queue.size - 1 - place) + 12 * (2 + rush.hurry) + 8) % rush.picture_count()
  (cue, shown) = (rush.cue(place, picture), paint(seed, rush, picture))
  whole = scene.airborne(Menu(seed).swapped(cue.sheet), cue.strip, cue.frame)
  compared = expect_shows(shown, whole, left: 192 * place, width: 384)
  expect compared.count(x => x < 192) > 100 and compared.count(x => x >= 192) > 100
}
