// Ways for the tests to look at what's drawn, painted and saved, and to make up a rush hour.
import random
import server/scenarios
import ./drawing { Drawing }
import ./geometry { Point, point }
import ./layout { frame_height, frame_width }
import ./menu { Plate, Topping }
import ./palette
import ./picture { Color, Picture, rgb }
import ./raster
import ./ring { Ring }
import ./rush { Rush }

const gray = rgb(0x808080)

pub fn painted(drawing: Drawing, width: Size = frame_width, board: Color = gray) -> Picture {
  var canvas = Picture(width, frame_height, board)
  drawing.paint_on(edit canvas)
  canvas
}

pub fn nibs(drawing: Drawing) -> List<raster.Nib> {
  drawing.coats.flat_map(coat => coat.shapes.flat_map(shape => shape.nibs()))
}

// Two frames work from different origins, so a blend may round the other way.
pub fn is_same_paint(a: Color, b: Color) -> Bool {
  [(a.red, b.red), (a.green, b.green), (a.blue, b.blue)].all(((x, y)) => (Int(x) - y).abs() <= 1)
}

// Checks that `shown` has all of a drawing's opaque pixels, in the `width` columns that begin at
// `left`. Returns each of those pixels' x in the drawing, so that a test can see that it had
// enough.
pub fn expect_shows(shown: Picture, drawing: Drawing, left: Size, width: Size) -> List<Int> {
  // Where a drawing is opaque, it looks the same on the darkest paint as on the lightest.
  on_white = painted(drawing, width, palette.white)
  var compared = List<Int>()
  for y, row in painted(drawing, width, palette.shadow).rows {
    for x, expected in row {
      if expected != on_white.rows[y][x] { continue }
      expect is_same_paint(shown.rows[y][left + x], expected)
      compared.push(x)
    }
  }

  compared
}

// The paint that each topping has most of.
pub table flesh(topping: Topping) -> Color {
  :salmon   => rgb(0xff9557)
  :omelette => rgb(0xffd23f)
  :roe      => rgb(0xff9a1f)
  :prawn    => rgb(0xffd9c4)
  :octopus  => rgb(0xc2548f)
  :mackerel => rgb(0xe4f1f2)
}

pub fn points_in(drawing: Drawing, color: Color) -> List<Point> {
  nibs(Drawing { coats: drawing.coats.filter(coat => coat.color == color) }).map(nib => nib.center)
}

pub fn middle(points: [Point]) -> Point {
  point(points.sum(spot => spot.x), points.sum(spot => spot.y)) / F64(points.size)
}

// Every file on the simulated machine that a scenario runs main on.
pub fn files_on_disk() -> Map<Text, List<u8>> {
  scenarios.main_host().edit_disk(disk => disk.files)
}

// Long lists are seldom rings by chance, so this builds one.
fn random_ring(edit rng: random.Rng, size: Size) -> Ring {
  var plates: List<Plate> = [rng.below(4)]
  while plates.size < size {
    plate = rng.below(4)
    if plate != plates[plates.size - 1] and (plates.size < size - 1 or plate != plates[0]) {
      plates.push(plate)
    }
  }

  plates
}

// Every length is as likely, and the toppings have nothing to do with the plates.
pub fn random_rush(seed: Int) -> Rush {
  var rng = random.new(seed)
  size = rng.between(2, 10)
  Rush {
    queue: random_ring(edit rng, size),
    hurry: rng.below(6),
    owners: random_ring(edit rng, size),
  }
}
