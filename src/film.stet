// A rush hour as a film, which is one PPM picture straight after another.
import parallel
import ./layout { frame_height, frame_width }
import ./menu { Menu }
import ./palette
import ./picture { Picture, Rect }
import ./rush { Cue, Rush }
import ./sheet

// Passes on each picture before it paints the next, so a long film takes no more memory.
pub fn play<E>(seed: Int, rush: Rush, add: fn([u8]) fails E) {
  for picture in 0..rush.picture_count() { add(paint(seed, rush, picture).ppm()) }
}

pub fn width(rush: Rush) -> Size { rush.queue.size * frame_width }

fn paint(seed: Int, rush: Rush, picture: Int) -> Picture uses nothing {
  frames = parallel.filled_by(rush.queue.size, place => paint_frame(seed, rush.cue(place, picture)))
  var canvas = Picture(width(rush), frame_height, palette.ink)
  for place, frame in frames {
    area = Rect { left: place * frame_width, top: 0, width: frame_width, height: frame_height }
    canvas.paste(frame, area)
  }

  canvas
}

fn paint_frame(seed: Int, cue: Cue) -> Picture {
  sheet.paint_panel(Menu(seed).swapped(cue.sheet), :frame(cue.strip.row(), cue.frame))
}
