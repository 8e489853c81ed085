// The sign writer's manner: fat vermilion outlines, tapered strokes, highlights and drop shadows.
// A drawing only lists its coats of paint, so it can be moved about before any pixel is touched.
import math { pi }
import ./geometry { Point, direction, point }
import ./palette
import ./picture { Color, Picture }
import ./raster { Nib, Shape }

pub data Coat { shapes: List<Shape>, color: Color, opacity: F64 = 1 }

// The first coat is the farthest back.
pub data Drawing { coats: List<Coat> = [] }

const shadow_opacity = 0.6

pub fn Drawing.add(edit self, take other: Drawing) { @coats.append(other.coats) }

pub fn Drawing.fill(edit self, take outline: List<Point>, color: Color) {
  @coats.push(Coat { shapes: [:area(outline)], color })
}

pub fn Drawing.dot(edit self, center: Point, radius: F64, color: Color) {
  @coats.push(Coat { shapes: [:stroke([Nib { center, radius }])], color })
}

// A line of even width.
pub fn Drawing.line(edit self, path: [Point], width: F64, color: Color) {
  nibs = path.map(center => Nib { center, radius: width / 2 })
  @coats.push(Coat { shapes: [:stroke(nibs)], color })
}

// One pull of the brush, which swells in the middle and lifts off to a point.
pub fn Drawing.flick(edit self, knots: [Point], width: F64, color: Color) {
  path = geometry.curve(knots)
  nibs = List.filled_by(path.size, at => {
    pressure = ((F64(at) / F64(path.size - 1)).pow(0.75) * pi).sin()
    Nib { center: path[at], radius: width / 2 * (0.25 + 0.75 * pressure) }
  })

  @coats.push(Coat { shapes: [:stroke(nibs)], color })
}

// A line from a chisel brush, which is fat on downstrokes and thinner across.
pub fn Drawing.chisel(edit self, path: [Point], width: F64, color: Color) {
  nibs = List.filled_by(path.size, at => {
    heading = (path[min(at + 2, path.size - 1)] - path[max(at - 2, 0)]).normalize_or_zero()
    Nib { center: path[at], radius: width / 2 * (0.62 + 0.38 * heading.dot(direction(65)).abs()) }
  })

  @coats.push(Coat { shapes: [:stroke(nibs)], color })
}

pub fn Drawing.outline(edit self, path: [Point], width: F64 = 5.5) {
  @chisel(path, width, palette.vermilion)
}

// A patch of color with a vermilion outline.
pub fn Drawing.blob(edit self, path: [Point], color: Color, width: F64 = 5.5) {
  @fill(copy path, color)
  @outline(path, width)
}

fn Drawing.map_nibs(self, change: fn(Nib) -> Nib) -> Drawing {
  Drawing {
    coats: @coats.map(coat => {
      shapes = coat.shapes.map(shape => match shape {
        :area(_) => Shape.area(shape.nibs().map(nib => change(nib).center))
        :stroke(nibs) => Shape.stroke(nibs.map(nib => change(nib)))
      })

      Coat { shapes, color: coat.color, opacity: coat.opacity }
    }),
  }
}

// Moves every point, and keeps the strokes as wide as they were.
pub fn Drawing.warped(self, warp: fn(Point) -> Point) -> Drawing {
  @map_nibs(nib => Nib { center: warp(nib.center), radius: nib.radius })
}

// Turns the drawing about its origin, and then moves that to `place`.
pub fn Drawing.placed(self, place: Point, degrees: F64 = 0) -> Drawing {
  turn = direction(degrees)
  @warped(spot => place + spot.rotate(turn))
}

pub fn Drawing.scaled(self, factor: F64) -> Drawing {
  @map_nibs(nib => Nib { center: nib.center * factor, radius: nib.radius * factor })
}

// The drawing over its own drop shadow, which falls down and to the right.
pub fn Drawing.shadowed(take self, depth: F64 = 4) -> Drawing {
  shapes = @placed(point(depth, depth)).coats.flat_map(coat => coat.shapes)
  Drawing { coats: [Coat { shapes, color: palette.shadow, opacity: shadow_opacity }] + @coats }
}

pub fn Drawing.paint_on(self, edit canvas: Picture) {
  for coat in @coats {
    raster.paint(edit canvas, coat.shapes, coat.color, coat.opacity)
  }
}
