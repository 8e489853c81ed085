// Where everything goes on the sheet: a title, a row for each strip, and then the pileup.
import ./picture { Rect }

pub const frame_width = 192
pub const frame_height = 176
pub const frames_per_strip = 12
pub const strip_count = 20

// Bare wood between panels, so that a game which samples just outside a frame gets no other's
// paint.
pub const gutter = 8

const column_pitch = frame_width + gutter
const row_pitch = frame_height + gutter
const title_height = 128
const pileup_height = 264
const strips_top = gutter + title_height + gutter
const pileup_top = strips_top + strip_count * row_pitch

pub const sheet_width = gutter + (1 + frames_per_strip) * column_pitch
pub const sheet_height = pileup_top + pileup_height + gutter

pub type Row = Int where 0 <= it < strip_count
pub type Frame = Int where 0 <= it < frames_per_strip
pub type Panel = title | label(Row) | frame(Row, Frame) | pileup

pub fn Panel.area(self) -> Rect {
  claim gutter <= result.left and result.left + result.width <= sheet_width - gutter
  claim gutter <= result.top and result.top + result.height <= sheet_height - gutter

  match self {
    :title => banner(gutter, title_height)
    :label(row) => cell(row, 0)
    :frame(row, frame) => cell(row, 1 + frame)
    :pileup => banner(pileup_top, pileup_height)
  }
}

fn banner(top: Int, height: Size) -> Rect {
  Rect { left: gutter, top, width: sheet_width - 2 * gutter, height }
}

fn cell(row: Row, column: Int) -> Rect {
  Rect {
    left: gutter + column * column_pitch,
    top: strips_top + row * row_pitch,
    width: frame_width,
    height: frame_height,
  }
}

// No pixel belongs to two panels.
pub proof fn panels_never_overlap(a: Panel, b: Panel, x: Int, y: Int) {
  claim if a.area().covers(x, y) and b.area().covers(x, y) { a == b }
}

pub fn all_panels() -> List<Panel> {
  claim every panel: Panel { result.has(panel) }

  var panels: List<Panel> = [:title]
  for row in 0..strip_count {
    panels.push(:label(row))
    for frame in 0..frames_per_strip { panels.push(:frame(row, frame)) }
  }

  panels + [:pileup]
}
