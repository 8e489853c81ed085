// A rush hour as a film, which is one PPM picture straight after another.
import parallel
import ./layout { frame_height, frame_width }
import ./menu { Menu }
import ./palette
import ./picture { Picture, Rect }
import ./rush { Cue, Rush }
import ./sheet
import ./strips { strip_in }

// Passes on each picture before it paints the next, so a long film takes no more memory.
pub fn play<E>(seed: Int, rush: Rush, add: fn([u8]) fails E) {
  for picture in 0..rush.picture_count() { add(paint(seed, rush, picture).ppm()) }
}

pub fn width(rush: Rush) -> Size { rush.queue.size * frame_width }

fn paint(seed: Int, rush: Rush, picture: Int) -> Picture uses nothing {
  claim result.width == 192 * rush.queue.size and result.rows.size == 176

  // Each place holds the panel that its cue names, just as that sheet does.
  claim every place in 0..rush.queue.size {
    if rush.cue(place, picture) returns cue {
      if paint_frame(seed, cue) returns alone { result.shows(alone, 192 * place, 0) }
    }
  }

  cues = List.filled_by(rush.queue.size, place => rush.cue(place, picture))
  frames = parallel.map(cues, cue => paint_frame(seed, cue))
  var canvas = Picture(width(rush), frame_height, palette.ink)
  for place, frame in frames {
    invariant every earlier in 0..place { canvas.shows(frames[earlier], 192 * earlier, 0) }

    area = Rect { left: place * frame_width, top: 0, width: frame_width, height: frame_height }
    canvas.paste(frame, area)
  }

  canvas
}

fn paint_frame(seed: Int, cue: Cue) -> Picture {
  claim every row in 0..layout.strip_count {
    if strip_in(row) == cue.strip {
      identical(result, sheet.paint_panel(Menu(seed).swapped(cue.sheet), :frame(row, cue.frame)))
    }
  }

  sheet.paint_panel(Menu(seed).swapped(cue.sheet), :frame(cue.strip.row(), cue.frame))
}
