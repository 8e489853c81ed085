// Slanted capitals, painted a stroke at a time.
import ./drawing { Drawing }
import ./geometry { Point, point }
import ./palette
import ./picture { Color }

// Each pair of digits is a knot's x and y, on a grid that's 8 high. A bar lifts the brush.
table strokes_of(letter: Char) -> Str {
  'A'  => "08 30|30 68|16 56"
  'B'  => "00 08|00 30 52 24|24 45 56 48 08"
  'C'  => "51 30 11 04 17 38 57"
  'D'  => "00 08|00 31 54 37 08"
  'E'  => "00 08|00 50|04 44|08 58"
  'F'  => "00 08|00 50|04 44"
  'G'  => "51 30 11 04 17 38 57|55 58|35 55"
  'H'  => "00 08|50 58|04 54"
  'I'  => "00 08"
  'J'  => "40 45 37 18 07"
  'K'  => "00 08|50 05|23 58"
  'L'  => "00 08|08 48"
  'M'  => "08 10|10 46|46 70|70 88"
  'N'  => "00 08|00 58|50 58"
  'O'  => "30 11 04 17 38 57 64 51 30"
  'P'  => "00 08|00 30 52 34 05"
  'Q'  => "30 11 04 17 38 57 64 51 30|36 69"
  'R'  => "00 08|00 30 52 34 04|24 58"
  'S'  => "51 30 10 02 24 45 56 48 28 07"
  'T'  => "00 60|30 38"
  'U'  => "00 05 17 38 57 65 60"
  'V'  => "00 38|38 60"
  'W'  => "00 28|28 42|42 68|68 80"
  'X'  => "00 58|50 08"
  'Y'  => "00 35|60 35|35 38"
  'Z'  => "00 50|50 08|08 58"
  '0'  => "20 01 04 07 28 47 44 41 20"
  '1'  => "02 20|20 28"
  '2'  => "01 20 41 43 08|08 58"
  '3'  => "01 20 41 33 14|14 45 47 28 07"
  '4'  => "30 06|06 56|42 48"
  '5'  => "10 50|10 04|04 23 45 47 28 07"
  '6'  => "40 12 05 18 38 56 34 05"
  '7'  => "00 50|50 34 28"
  '8'  => "20 01 13 35 47 28 07 15 33 41 20"
  '9'  => "18 46 53 40 20 02 24 53"
  '-'  => "04 34"
  ','  => "17 09"
  '!'  => "00 05|08 08"
  ' '  => ""
  else => panic("the sign writer has no such letter")
}

const grid_height = 8.0
const letter_gap = 3.1
const space_width = 1.5
const slant = 0.2

// The text's strokes, in grid units, centered on the origin.
fn strokes(text: Str) -> List<List<Point>> {
  var paths = List<List<Point>>(), left = 0.0
  for letter in text.chars {
    var width = if letter == ' ' { space_width } else { 0 }
    for stroke in strokes_of(letter).split('|') {
      knots = stroke.words().map(pair => point(F64(pair[0] - '0'), F64(pair[1] - '0')))
      for knot in knots { width = max(width, knot.x) }
      if knots.size > 0 {
        paths.push(geometry.curve(knots.map(knot => knot + point(left, 0))))
      }
    }

    left += width + letter_gap
  }

  center = point(left - letter_gap, grid_height) / 2
  paths.map(path => path.map(spot => spot - center - point((spot.y - center.y) * slant, 0)))
}

// Small lettering in one color, centered on the origin.
pub fn plain(text: Str, height: F64, color: Color) -> Drawing {
  var letters = Drawing {}
  for path in strokes(text) { letters.chisel(path, 2, color) }
  letters.scaled(height / grid_height).shadowed(height / 9)
}

// Fat vermilion lettering with a cream edge and highlights, centered on the origin.
pub fn headline(text: Str, height: F64) -> Drawing {
  paths = strokes(text)
  var letters = Drawing {}
  for path in paths { letters.chisel(path, 3.4, palette.cream) }
  for path in paths { letters.chisel(path, 2.5, palette.vermilion) }
  for path in paths {
    // Only the downstrokes are fat enough to hold a highlight.
    if path[4].y - path[0].y > 2 {
      letters.flick(path[..4].map(spot => spot - point(0.45, 0)), 0.5, palette.cream)
    }
  }

  letters.scaled(height / grid_height).shadowed(height / 10)
}
