// Turns shapes into pixels, with smooth edges.
import ./geometry { Point, point }
import ./picture { Color, Picture }

// Where a round brush touches, and how far its bristles spread.
pub data Nib { center: Point, radius: F64 }

// An area is the inside of a polygon, and a stroke is what a brush sweeps from nib to nib.
pub type Shape = area(List<Point>) | stroke(List<Nib>)

// The shape's points as nibs. An area's have no radius.
pub fn Shape.nibs(self) -> List<Nib> {
  match self {
    :area(corners) => corners.map(center => Nib { center, radius: 0 })
    :stroke(nibs) => nibs
  }
}

// Paints the shapes as one coat, so a thin color is no darker where they overlap. Whatever falls
// outside the picture is cut off.
pub fn paint(edit picture: Picture, shapes: [Shape], color: Color, opacity: F64) {
  whole = Window { left: 0, top: 0, right: picture.width, bottom: picture.height() }
  var stencil = Stencil(whole.around(shapes.flat_map(shape => shape.nibs())))
  for shape in shapes {
    match shape {
      :area(corners) => stencil.fill(corners)
      :stroke(nibs) => for at, nib in nibs { stencil.sweep(nibs[max(at - 1, 0)], nib) }
    }
  }

  window = stencil.window
  for y in window.top..window.bottom {
    for x in window.left..window.right {
      cover = stencil.cover[window.index(x, y)]
      if cover > 0 { picture.blend(x, y, color, cover * opacity) }
    }
  }
}

// A block of pixels. Its right and bottom edges are just outside it.
data Window { left: Int, top: Int, right: Int, bottom: Int }

fn Window.width(self) -> Int { @right - @left }

fn Window.index(self, x: Int, y: Int) -> Int { (y - @top) * @width() + x - @left }

// The part of this window that the nibs might touch.
fn Window.around(self, nibs: [Nib]) -> Window {
  var low = point(F64.infinity(), F64.infinity()), high = -low
  for nib in nibs {
    reach = point(nib.radius, nib.radius) + 1
    low = low.min(nib.center - reach)
    high = high.max(nib.center + reach)
  }

  left = low.x.to_int_clamped(@left, @right)
  top = low.y.to_int_clamped(@top, @bottom)
  Window {
    left,
    top,
    right: high.x.ceil().to_int_clamped(left, @right),
    bottom: high.y.ceil().to_int_clamped(top, @bottom),
  }
}

// How much of each pixel in a window is covered, from 0 to 1.
type Stencil { window: Window, cover: List<F64> }

fn Stencil.new(window: Window) -> Stencil {
  Stencil { window, cover: List.filled(window.width() * (window.bottom - window.top), 0.0) }
}

fn Stencil.raise(edit self, x: Int, y: Int, cover: F64) {
  at = @window.index(x, y)
  if cover > @cover[at] { @cover[at] = min(cover, 1) }
}

fn Stencil.sweep(edit self, from: Nib, to: Nib) {
  path = to.center - from.center
  length_squared = path.length_squared()
  near = @window.around([from, to])
  for y in near.top..near.bottom {
    for x in near.left..near.right {
      offset = point(F64(x), F64(y)) + 0.5 - from.center
      along = if length_squared > 0 { (offset.dot(path) / length_squared).clamp(0, 1) } else { 0 }
      radius = geometry.mix(from.radius, to.radius, along)
      @raise(x, y, radius + 0.5 - (offset - path * along).length())
    }
  }
}

const scans_per_row = 4

fn Stencil.fill(edit self, corners: [Point]) {
  near = @window.around(corners.map(center => Nib { center, radius: 0 }))
  for y in near.top..near.bottom {
    var row = List.filled(near.width(), 0.0)
    for scan in 0..scans_per_row {
      for (from, to) in runs_inside(corners, F64(y) + (F64(scan) + 0.5) / F64(scans_per_row)) {
        first = from.to_int_clamped(near.left, near.right)
        for x in first..to.ceil().to_int_clamped(first, near.right) {
          row[x - near.left] += min(to, F64(x + 1)) - max(from, F64(x))
        }
      }
    }

    for at, total in row { @raise(near.left + at, y, total / F64(scans_per_row)) }
  }
}

// The stretches of a level line that are inside a polygon. It goes by the winding number, so that a
// shape which folds over itself has no hole.
fn runs_inside(corners: [Point], y: F64) -> List<(F64, F64)> {
  var crossings = List<(F64, Int)>()
  for at, end in corners {
    start = corners[if at == 0 { corners.size - 1 } else { at - 1 }]
    if (start.y <= y) != (end.y <= y) {
      x = geometry.mix(start.x, end.x, (y - start.y) / (end.y - start.y))
      crossings.push((x, if start.y < end.y { 1 } else { -1 }))
    }
  }

  crossings.sort_by(crossing => crossing.0)
  var runs = List<(F64, F64)>(), winding = 0
  for at, (x, turn) in crossings {
    if winding != 0 { runs.push((crossings[at - 1].0, x)) }
    winding += turn
  }

  runs
}
