// The conveyor. The view follows the plate, so the track slides by to the left.
import ./drawing { Drawing }
import ./flight { catch_lag }
import ./geometry { Point, point, wave }
import ./layout { Frame, frame_width, frames_per_strip }
import ./palette
import ./picture { rgb }

pub const belt_y = 131.0
pub const speed = 32  // pixels per frame

const half_width = 11.0
const slat_spacing = 96
const rubber = rgb(0x4a2f2a)
pub const slat_color = rgb(0x7d5442)

// How far the slats have slid. Every strip has them in the same place in the same frame.
fn slide(frame: Frame) -> Int { frame * speed % slat_spacing }

// The belt moves as far from a strip's last frame to its first as between any others.
pub proof fn belt_loops(frame: Frame) {
  claim slide((frame + 1) % frames_per_strip) == (slide(frame) + speed) % slat_spacing

  // The slats all look alike, so closer ones would seem to stand still or to run backward.
  claim 2 * speed < slat_spacing
}

// A straight belt that runs off both sides of a view that's `width` wide.
pub fn belt(width: Int, frame: Frame) -> Drawing {
  (left, right) = (-20.0, F64(width) + 20)
  var track = Drawing {}
  track.line([point(left, 0), point(right, 0)], 2 * half_width, rubber)
  for x in -slide(frame)..width + slat_spacing by slat_spacing {
    track.add(slat().placed(point(F64(x), 0)))
  }

  track.line([point(left, -half_width), point(right, -half_width)], 3.5, palette.vermilion)
  track.line([point(left, half_width), point(right, half_width)], 6, palette.vermilion)
  track.line([point(left, half_width - 1.5), point(right, half_width - 1.5)], 1.2, palette.cream)
  track.placed(point(0, belt_y)).shadowed()
}

// One of the crescents that a sushi belt is made of.
fn slat() -> Drawing {
  front = geometry.arc(point(-8, 0), 10, half_width, -90, 90)
  back = geometry.arc(point(-56, 0), 10, half_width, 90, -90)
  var crescent = Drawing {}
  crescent.fill(front + back, slat_color)
  crescent.add(chevron().placed(point(-6, 0)))
  crescent
}

// A junction is as long as a frame is wide. The way ahead is barred, and a siding swings out toward
// the viewer and back.
const junction_length = 192.0
const siding_reach = 22.0

// Where the junction begins in a frame of a losing strip. It's just out of sight in the first, and
// has gone by the time that the next strip starts.
pub fn junction_x(frame: Frame) -> F64 { junction_length - F64(frame * speed) }

// The junction is fixed to the belt, so it slides as far in a frame as the slats do.
pub proof fn junction_keeps_pace(frame: Frame) {
  require frame < frames_per_strip - 1
  claim junction_x(frame + 1) == junction_x(frame) - speed
}

// The plate ahead is a frame's width to the right, and its strips start earlier. The two plates see
// the same slats and the same junction.
pub proof fn neighbors_share_a_track(frame: Frame) {
  require frame + catch_lag < frames_per_strip
  claim slide(frame + catch_lag) == (slide(frame) + frame_width) % slat_spacing
  claim junction_x(frame + catch_lag) == junction_x(frame) - frame_width
}

// How far the siding is from the straight belt, `along` pixels after the junction begins.
pub fn siding_offset(along: F64) -> F64 {
  if 0 < along < junction_length {
    siding_reach * wave(along / junction_length / 2).powi(2)
  } else {
    0
  }
}

pub fn junction(left: F64) -> Drawing {
  var junction = signal().placed(point(34, -half_width)).shadowed()
  junction.add(barrier().placed(point(96, -2)).shadowed())
  junction.add(siding())
  junction.placed(point(left, belt_y))
}

fn siding() -> Drawing {
  var siding = Drawing {}, front = Drawing {}
  front.line(siding_rail(half_width), 6, palette.vermilion)
  siding.add(front.shadowed())
  siding.fill(siding_rail(-half_width) + siding_rail(half_width).reversed(), slat_color)
  for x in [30.0, 63.0, 96.0, 129.0, 162.0] {
    slope = (siding_offset(x + 1) - siding_offset(x)).atan().to_degrees()
    siding.add(chevron().placed(point(x, siding_offset(x)), slope))
  }

  siding.line(siding_rail(-half_width), 3.5, palette.vermilion)
  siding.add(front)
  siding.line(siding_rail(half_width - 1.5), 1.2, palette.cream)
  siding
}

fn siding_rail(y: F64) -> List<Point> {
  geometry.sample(8, junction_length - 12, 32, x => point(x, y + siding_offset(x)))
}

// An arrow on a post, which is all the warning that anybody gets.
fn signal() -> Drawing {
  var signal = Drawing {}, arrow = Drawing {}
  signal.line([point(0, 0), point(0, -26)], 5, palette.cream)
  signal.blob(geometry.ellipse(point(0, -36), 14, 14), palette.cream, 5)
  arrow.line([point(-7, 0), point(3, 0)], 4.5, palette.ink)
  arrow.fill([point(1, -6.5), point(10, 0), point(1, 6.5)], palette.ink)
  signal.add(arrow.placed(point(0, -36), 45))
  signal
}

// A striped board on two legs, standing on the origin.
pub fn barrier() -> Drawing {
  var barrier = Drawing {}
  for x in [-15.0, 15.0] { barrier.line([point(x, 0), point(x, -20)], 5, palette.cream) }
  board = [point(-24, -30), point(24, -30), point(24, -12), point(-24, -12), point(-24, -30)]
  barrier.fill(board, palette.gold)
  for x in [-22.0, -7.0, 8.0] {
    stripe = [point(x, -12), point(x + 7, -30), point(x + 14, -30), point(x + 7, -12)]
    barrier.fill(stripe, palette.ink)
  }

  barrier.line(board, 4, palette.vermilion)
  barrier
}

fn chevron() -> Drawing {
  var chevron = Drawing {}
  chevron.flick([point(-3, -7), point(2, 0), point(-3, 7)], 3.5, palette.cream)
  chevron
}
