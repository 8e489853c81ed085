import ./geometry { Point }
import ./helpers { nibs }
import ./menu { Swaps, Topping }
import ./strips { Act }

// A line of lettering casts one shadow. This gives each line's points, at a standard place and
// size.
fn lines_in(sign: Drawing) -> List<List<Point>> {
  sign.coats.filter(coat => coat.color == palette.shadow).map(coat => {
    line = nibs(Drawing { coats: [coat] })
    line.map(nib => (nib.center - line[0].center) / line[0].radius)
  })
}

fn is_alike(a: [Point], b: [Point]) -> Bool {
  a.size == b.size and List.filled_by(a.size, at => (a[at] - b[at]).length()).all(gap => gap < 1e-6)
}

// Whether these are the sign's lines, in either of the sign writer's hands.
fn says(sign: Drawing, texts: [Str]) -> Bool {
  lines = lines_in(sign)
  if lines.size != texts.size { return false }
  for at, text in texts {
    samples =
      lines_in(lettering.plain(text, 8, palette.cream)) + lines_in(lettering.headline(text, 8))
    if not samples.any(sample => is_alike(sample, lines[at])) { return false }
  }

  true
}

test "a label says who it is, what happens, and whose topping it happens with" {
  var menu = Menu(0)
  for plate, topping in [Topping.prawn, :roe, :omelette, :salmon] {
    menu.commuters[plate].topping = topping
  }

  menu.commuters[1].persona = :diva
  menu.commuters[3].persona = :clerk
  (plate, act, lines) = each(
    (1, Act.hurrying, ["THE", "DIVA", "HURRIES IN", "ROE"]),
    (1, Act.losing, ["THE", "DIVA", "LOSES THE", "ROE"]),
    (1, Act.catching(0), ["THE", "DIVA", "FLATTENED BY", "PRAWN"]),
    (1, Act.catching(2), ["THE", "DIVA", "FLATTENED BY", "OMELETTE"]),
    (1, Act.catching(3), ["THE", "DIVA", "FLATTENED BY", "SALMON"]),
    (3, Act.losing, ["THE", "CLERK", "LOSES THE", "SALMON"]),
    (3, Act.catching(1), ["THE", "CLERK", "FLATTENED BY", "ROE"]),
  )

  expect says(label(menu, Strip { plate, act }), lines)
}

test "the title gives the seed, so that the sheet can be made again" (seed: Int) {
  lines = ["WRONG FISH, WRONG RICE", "RUSH HOUR", "MIND THE SWITCH", "TICKET"]
  expect says(title(Menu(seed)), lines + ["{seed}"])
}

test "a swapped sheet's title also gives its number" (seed: Int) {
  swaps = each(1, 2, 3)
  lines = ["WRONG FISH, WRONG RICE", "RUSH HOUR", "MIND THE SWITCH", "TICKET"]
  expect says(title(Menu(seed).swapped(swaps)), lines + ["{seed}", "SHEET {swaps}"])
}

// The title is sheet 0's and then the number, with bare board on both sides of that.
fn expect_number_is_clear(seed: Int, swaps: Swaps) {
  (plain, numbered) = (title(Menu(seed)), title(Menu(seed).swapped(swaps)))
  expect numbered.coats[..plain.coats.size] == plain.coats
  number = nibs(Drawing { coats: numbered.coats[plain.coats.size..] })
  left = number.map(nib => nib.center.x - nib.radius).min() else panic("there's no number")
  right = number.map(nib => nib.center.x + nib.radius).max() else panic("there's no number")
  expect nibs(plain)
    .all(nib => not (left - 16 - nib.radius < nib.center.x < right + 16 + nib.radius))
}

test "the sheet's number is clear of the other lettering" (seed: Int) {
  expect_number_is_clear(seed, each(1, 2, 3))
}

test "the sheet's number is clear of the widest seeds" {
  expect_number_is_clear(each(Int.min_value(), -7_777_777_777_777_777_777), each(1, 2, 3))
}
