// Ways for the tests to look at what's drawn and painted.
import ./drawing { Drawing }
import ./layout { frame_height, frame_width }
import ./picture { Color, Picture }
import ./raster

const gray = picture.rgb(0x808080)

pub fn painted(drawing: Drawing, width: Size = frame_width, board: Color = gray) -> Picture {
  var canvas = Picture(width, frame_height, board)
  drawing.paint_on(edit canvas)
  canvas
}

pub fn nibs(drawing: Drawing) -> List<raster.Nib> {
  drawing.coats.flat_map(coat => coat.shapes.flat_map(shape => shape.nibs()))
}

// Two frames work from different origins, so a blend may round the other way.
pub fn is_same_paint(a: Color, b: Color) -> Bool {
  [(a.red, b.red), (a.green, b.green), (a.blue, b.blue)].all(((x, y)) => (Int(x) - y).abs() <= 1)
}
