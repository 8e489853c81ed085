// These measure the toppings that are in the air in the strips' frames.
import ./helpers { flesh, middle, painted, points_in }
import ./geometry { Point }
import ./layout { frame_width }
import ./menu { Plate }
import ./picture { Color, Picture, rgb }
import ./scene
import ./strips { Strip }

const underside = rgb(0xf0a62a)

// The seven frames of a losing strip in which its topping is in the air.
fn flight_of(menu: Menu, topping: Topping) -> List<Drawing> {
  strip = Strip { plate: menu.plate_with(topping), act: :losing }
  List.filled_by(7, nth => scene.airborne(menu, strip, 5 + nth))
}

fn pixels_where(canvas: Picture, is_wanted: fn(Color) -> Bool) -> List<Point> {
  var found = List<Point>()
  for y, row in canvas.rows {
    for x, pixel in row {
      if is_wanted(pixel) { found.push(point(F64(x) + 0.5, F64(y) + 0.5)) }
    }
  }

  found
}

// Which way a patch is longest, though not which end is which.
fn long_axis(points: [Point]) -> Point {
  center = middle(points)
  offsets = points.map(spot => spot - center)
  doubled = (2 * offsets.sum(at => at.x * at.y)).atan2(offsets.sum(at => at.x * at.x - at.y * at.y))
  direction(doubled.to_degrees() / 2)
}

test "the omelette is painted at the height and tilt that are proved" (seed: Int) {
  menu = Menu(seed)
  for nth, drawing in flight_of(menu, :omelette) {
    :flying(spot) = menu.throw(:omelette).in_losing_strip(0, 5 + nth) else panic("it's in the air")
    canvas = painted(drawing, 2 * frame_width)
    down = direction(F64(spot.tilt + 90))

    // The strip of nori around its middle is all that's green.
    nori = pixels_where(canvas, color => color.green > color.red)
    expect (middle(nori) - point(F64(spot.x), F64(176 - spot.height))).length() < 2
    expect long_axis(nori).dot(down).abs() > direction(2).x
    expect (middle(pixels_where(canvas, color => color == underside)) - middle(nori)).dot(down) > 5
  }
}

test "a piece is turned by its spot's tilt, and moved to its place" (
  stage: Stage,
  x: i8,
  height: u8,
  tilt: i16,
) {
  topping = each(Topping.all)
  piece = pieces(Menu(0), topping)[0]
  level = piece.flying(Spot { stage, x: 0, height: 176, tilt: 0 })
  thrown = piece.flying(Spot { stage, x, height, tilt })

  // An egg stays upright as the cloud turns, so this follows the middle of its skin.
  color = if topping == :roe { palette.vermilion } else { flesh(topping) }
  (before, after) = (points_in(level, color), points_in(thrown, color))
  expect before.size > 0 and (topping == :roe or middle(before).length() < 15)
  for at, spot in before {
    expected = point(F64(x), 176 - F64(height)) + spot.rotate(direction(F64(tilt)))
    expect (after[at] - expected).length() < 1e-6
  }
}

// How much the distance between two points of an outline changes, at most. Moving or turning the
// outline doesn't change it.
fn flexing(before: [Point], after: [Point]) -> F64 {
  var most = 0.0
  for a in 0..before.size {
    for b in 0..a {
      most = max(most, ((before[a] - before[b]).length() - (after[a] - after[b]).length()).abs())
    }
  }

  most
}

test "the omelette tumbles forward like a brick" (seed: Int) {
  outlines = flight_of(Menu(seed), :omelette).map(drawing => points_in(drawing, flesh(:omelette)))
  for at in 1..outlines.size {
    (before, after) = (outlines[at - 1], outlines[at])
    expect flexing(before, after) < 1e-6

    // Its top edge runs from corner 0 to corner 2.
    (from, to) = (before[2] - before[0], after[2] - after[0])
    expect 35 < (from.x * to.y - from.y * to.x).atan2(from.dot(to)).to_degrees() < 55
  }
}

test "the salmon flaps in every frame, and bows both up and down" (seed: Int) {
  outlines = flight_of(Menu(seed), :salmon).map(drawing => points_in(drawing, flesh(:salmon)))
  for at in 1..outlines.size { expect flexing(outlines[at - 1], outlines[at]) > 5 }

  // How far the slice's bulk is below the line between its ends.
  straight = points_in(Slab.salmon.draw(Flex {}), flesh(:salmon))
  tail = straight.find_min_by(spot => spot.x) else panic("it has an outline")
  head = straight.find_max_by(spot => spot.x) else panic("it has an outline")
  sags = outlines.map(outline => {
    down = (outline[head] - outline[tail]).normalize_or_zero().rotate(direction(90))
    (middle(outline) - outline[tail]).dot(down)
  })

  expect sags.any(sag => sag > 5) and sags.any(sag => sag < -5)
}

fn centered(points: [Point]) -> List<Point> { points.map(spot => spot - middle(points)) }

test "the roe scatters and regroups" (seed: Int) {
  // A level cloud can be laid over the heap. The last egg is left out, since it's late.
  menu = Menu { ..Menu(seed), tilt: 0 }
  heap = centered(menu.eggs[..menu.eggs.size - 1].map(egg => egg.nest))
  strays = flight_of(menu, :roe).map(drawing => {
    cloud = centered(points_in(drawing, flesh(:roe))[..heap.size])
    List.filled_by(heap.size, at => (cloud[at] - heap[at]).length()).max() else 0
  })

  // In mid-flight an egg is over its own width from its place, and then most of the way back.
  (leaving, midway, arriving) = (strays[0], strays[3], strays[6])
  expect midway > 18 and leaving < 0.75 * midway and arriving < 0.5 * midway
}

test "a strip shows the topping that it's about, and no other" (seed: Int, row: layout.Row) {
  menu = Menu(seed)
  strip = strips.strip_in(row)
  owner: Plate = if strip.act is :catching(thrower) { thrower } else { strip.plate }
  for frame in 0..12 {
    coats = scene.frame(menu, strip, frame).coats
    expect Topping.all.filter(topping => coats.any(coat => coat.color == flesh(topping)))
      == [menu.commuters[owner].topping]
  }
}
