// How the plate and the rice move.
import ./geometry { Point, direction, point, wave }
import ./layout { Frame, frame_width, frames_per_strip }
import ./menu { Gait }
import ./track

pub const rice_height = 52.0

// The middle of a plate that's riding level.
pub const plate_home = point(frame_width / 2, track.belt_y - 4)

pub type Mood = keen

// Angles are in degrees, and distances in pixels.
pub data Pose {
  place: Point,       // the middle of the plate
  tip: F64 = 0,       // how far the plate's front dips
  spin: F64 = 0,      // how far the plate has turned on the spot
  hop: F64 = 0,       // the gap under the rice
  lean: F64 = 0,      // how far the top of the rice is ahead of its base
  stretch: F64 = 1,   // the rice's height, where 1 is its usual height
  back_arm: F64 = 0,  // how far each arm is raised above level
  front_arm: F64 = 0,
  mood: Mood,
}

// Where a spot on the upright rice, measured from the middle of its base, is in this pose.
pub fn Pose.on_rice(self, spot: Point) -> Point {
  bulge = @stretch.pow(-0.42)
  bent = point(spot.x * bulge - @lean * spot.y / rice_height, spot.y * @stretch - @hop + 2)
  @place + bent.rotate(direction(@tip))
}

// How far through a bounce the rice is, in twelfths.
fn bounce_step(gait: Gait, frame: Frame) -> Int {
  (gait.head_start + gait.bounces * frame) % frames_per_strip
}

// A bounce goes as far from a strip's last frame to its first as between any others.
pub proof fn bounce_loops(gait: Gait, frame: Frame) {
  claim bounce_step(gait, (frame + 1) % frames_per_strip)
    == (bounce_step(gait, frame) + gait.bounces) % frames_per_strip
}

// The same in turns, to pass to `wave`. All that moves in a hurrying loop keeps time by this.
pub fn rhythm(gait: Gait, frame: Frame) -> F64 { F64(bounce_step(gait, frame)) / frames_per_strip }

pub fn hurrying(gait: Gait, frame: Frame) -> Pose {
  time = rhythm(gait, frame)
  Pose {
    place: plate_home - point(0, 1.5 * wave(time - 0.1)),
    tip: 3 * wave(time + 0.15),
    hop: gait.spring * max(wave(time), 0),
    lean: gait.stoop + 3 * wave(time - 0.2),
    stretch: 0.98 + 0.08 * wave(time + 0.1),
    back_arm: -5 + 30 * wave(time),
    front_arm: 5 - 45 * wave(time),
    mood: :keen,
  }
}
