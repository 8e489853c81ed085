// The conveyor. The view follows the plate, so the track slides by to the left.
import ./drawing { Drawing }
import ./geometry { point }
import ./layout { Frame, frames_per_strip }
import ./palette
import ./picture { rgb }

pub const belt_y = 131.0
pub const speed = 32  // pixels per frame

const half_width = 11.0
const slat_spacing = 96
const rubber = rgb(0x4a2f2a)
const slat_color = rgb(0x7d5442)

// How far the slats have slid. Every strip has them in the same place in the same frame.
fn slide(frame: Frame) -> Int { frame * speed % slat_spacing }

// The belt moves as far from a strip's last frame to its first as between any others.
pub proof fn belt_loops(frame: Frame) {
  claim slide((frame + 1) % frames_per_strip) == (slide(frame) + speed) % slat_spacing
}

// A straight belt that runs off both sides of a view that's `width` wide.
pub fn belt(width: Int, frame: Frame) -> Drawing {
  (left, right) = (-20.0, F64(width) + 20)
  var track = Drawing {}
  track.line([point(left, 0), point(right, 0)], 2 * half_width, rubber)
  for x in -slide(frame)..width + slat_spacing by slat_spacing {
    track.add(slat().placed(point(F64(x), 0)))
  }

  track.line([point(left, -half_width), point(right, -half_width)], 3.5, palette.vermilion)
  track.line([point(left, half_width), point(right, half_width)], 6, palette.vermilion)
  track.line([point(left, half_width - 1.5), point(right, half_width - 1.5)], 1.2, palette.cream)
  track.placed(point(0, belt_y)).shadowed()
}

// One of the crescents that a sushi belt is made of.
fn slat() -> Drawing {
  front = geometry.arc(point(-8, 0), 10, half_width, -90, 90)
  back = geometry.arc(point(-56, 0), 10, half_width, 90, -90)
  var crescent = Drawing {}
  crescent.fill(front + back, slat_color)
  crescent.flick([point(-9, -7), point(-4, 0), point(-9, 7)], 3, palette.cream)
  crescent
}
