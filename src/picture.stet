// A grid of pixels, and its PPM file.

pub data Color { red: u8, green: u8, blue: u8 }

// Takes a color as it's written on the web, such as 0xe34234.
pub fn rgb(hex: u32) -> Color {
  Color { red: u8.wrap(hex >> 16), green: u8.wrap(hex >> 8), blue: u8.wrap(hex) }
}

// Goes from this color, at 0, to `other`, at 1.
pub fn Color.mix(self, other: Color, share: F64) -> Color {
  Color {
    red: mix_channel(@red, other.red, share),
    green: mix_channel(@green, other.green, share),
    blue: mix_channel(@blue, other.blue, share),
  }
}

fn mix_channel(from: u8, to: u8, share: F64) -> u8 {
  u8((F64(from) + (F64(to) - F64(from)) * share + 0.5).to_int_clamped(0, 255))
}

pub data Rect { left: Int, top: Int, width: Size, height: Size }

pub spec fn Rect.covers(self, x: Int, y: Int) -> Bool {
  @left <= x < @left + @width and @top <= y < @top + @height
}

pub type Picture { pub readonly width: Size, pub readonly rows: List<List<Color>> }
  claim every row in @rows { row.size == @width }

pub fn Picture.new(width: Size, height: Size, color: Color) -> Picture {
  Picture { width, rows: List.filled(height, List.filled(width, color)) }
}

pub fn Picture.height(self) -> Size { @rows.size }

// Whether `part` is in this picture, pixel for pixel, with its corner at `left` and `top`.
pub spec fn Picture.shows(self, part: Picture, left: Int, top: Int) -> Bool {
  0 <= left <= @width - part.width
    and 0 <= top <= @rows.size - part.rows.size
    and every y in 0..part.rows.size {
      every x in 0..part.width { @rows[top + y][left + x] == part.rows[y][x] }
    }
}

pub fn Picture.blend(edit self, x: Int, y: Int, color: Color, opacity: F64) {
  @rows[y][x] = @rows[y][x].mix(color, opacity)
}

// Copies `panel` into `area`, and touches nothing else.
pub fn Picture.paste(edit self, panel: Picture, area: Rect) {
  require panel.width == area.width and panel.rows.size == area.height
  require 0 <= area.left <= @width - area.width and 0 <= area.top <= @rows.size - area.height
  claim @width == old @width and @rows.size == old @rows.size
  claim every y in 0..@rows.size {
    every x in 0..@width {
      @rows[y][x]
        == if area.covers(x, y) {
          panel.rows[y - area.top][x - area.left]
        } else {
          (old @rows)[y][x]
        }
    }
  }

  for line, row in panel.rows { overwrite(edit @rows[area.top + line], area.left, row) }
}

fn overwrite(edit row: [Color], left: Int, colors: [Color]) {
  require 0 <= left <= row.size - colors.size
  claim every x in 0..row.size {
    row[x] == if left <= x < left + colors.size { colors[x - left] } else { (old row)[x] }
  }

  for x, color in colors { row[left + x] = color }
}

// The picture as a binary (P6) PPM file.
pub fn Picture.ppm(self) -> List<u8> {
  claim result
    == "P6\n{@width} {@rows.size}\n255\n".bytes
      + @rows.flat_map(row => row.flat_map(color => [color.red, color.green, color.blue]))

  var file = concat(["P6\n{@width} {@height()}\n255\n"])
  file.reserve(3 * @width * @height())
  for row in @rows { file.extend(channels(row)) }

  file
}

// Filling the bytes in place is quicker than adding each pixel's, and a film waits on this.
fn channels(row: [Color]) -> List<u8> {
  claim result == row.flat_map(color => [color.red, color.green, color.blue])

  var bytes = List.filled(3 * row.size, u8(0))
  for x, color in row {
    bytes[3 * x] = color.red
    bytes[3 * x + 1] = color.green
    bytes[3 * x + 2] = color.blue
  }

  bytes
}
