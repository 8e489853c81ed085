// How the plate and the rice move.
import ./geometry { Point, direction, mix, point, wave }
import ./layout { Frame, frame_width, frames_per_strip }
import ./menu { Gait, Topping }
import ./track

pub const rice_height = 52.0

// The middle of a plate that's riding level.
pub const plate_home = point(frame_width / 2, track.belt_y - 4)

pub type Mood =
  | keen
  | alarmed
  | wincing
  | wailing
  | bereft
  | wary
  | dreading
  | flattened
  | puzzled
  | pleased

// Angles are in degrees, and distances in pixels.
pub data Pose {
  place: Point,       // the middle of the plate
  tip: F64 = 0,       // how far the plate's front dips
  spin: F64 = 0,      // how far the plate has turned on the spot
  hop: F64 = 0,       // the gap under the rice
  lean: F64 = 0,      // how far the top of the rice is ahead of its base
  stretch: F64 = 1,   // the rice's height, where 1 is its usual height
  back_arm: F64 = 0,  // how far each arm is raised above level
  front_arm: F64 = 0,
  splat: F64 = 0,   // how flat the topping has been slapped, from 0 to 1
  effort: F64 = 1,  // how hard it's hurrying, from 0 to 1
  mood: Mood,
}

// Where a spot on the upright rice, measured from the middle of its base, is in this pose.
pub fn Pose.on_rice(self, spot: Point) -> Point {
  bulge = @stretch.pow(-0.36)
  bent = point(spot.x * bulge - @lean * spot.y / rice_height, spot.y * @stretch - @hop + 2)
  @place + bent.rotate(direction(@tip))
}

// How far through a bounce the rice is, in twelfths.
fn bounce_step(gait: Gait, frame: Frame) -> Int {
  (gait.head_start + gait.bounces * frame) % frames_per_strip
}

// A bounce goes as far from a strip's last frame to its first as between any others.
pub proof fn bounce_loops(gait: Gait, frame: Frame) {
  claim bounce_step(gait, (frame + 1) % frames_per_strip)
    == (bounce_step(gait, frame) + gait.bounces) % frames_per_strip
}

// The same in turns, to pass to `wave`. All that moves in a hurrying loop keeps time by this.
pub fn rhythm(gait: Gait, frame: Frame) -> F64 { F64(bounce_step(gait, frame)) / frames_per_strip }

pub fn hurrying(gait: Gait, frame: Frame) -> Pose {
  time = rhythm(gait, frame)
  Pose {
    place: plate_home - point(0, 1.5 * wave(time - 0.1)),
    tip: 3 * wave(time + 0.15),
    hop: gait.spring * max(wave(time), 0),
    lean: gait.stoop + 3 * wave(time - 0.2),
    stretch: 0.98 + 0.08 * wave(time + 0.1),
    back_arm: -5 + 30 * wave(time),
    front_arm: 5 - 45 * wave(time),
    mood: :keen,
  }
}

// The pose is just the same one bounce later, counting on around the loop. So the step across the
// join is one that the rice also takes in the middle of the strip.
pub proof fn hurrying_repeats(gait: Gait, frame: Frame) {
  spec later = (frame + frames_per_strip / gait.bounces) % frames_per_strip
  claim identical(hurrying(gait, later), hurrying(gait, frame))
}

// A losing strip, frame by frame. `back` is how far the plate has been knocked back.
table Swerve | effort: F64 | back: F64 | tip: F64 | spin: F64 | lean: F64 | stretch: F64 | arms: F64
    | mood: Mood {
  carefree  | 1   | 0  | 0   | 0   | 0   | 1    | 0   | :keen
  noticing  | 0.6 | 0  | 0   | 0   | -4  | 1.08 | 30  | :alarmed
  braking   | 0.2 | 2  | -7  | 0   | -13 | 1.08 | 55  | :alarmed
  hitting   | 0   | 5  | 5   | 20  | 2   | 0.85 | 10  | :wincing
  veering   | 0   | 11 | 13  | 65  | 7   | 1.05 | 40  | :wincing
  parting   | 0   | 17 | 11  | 125 | 24  | 0.98 | 60  | :alarmed
  grabbing  | 0   | 18 | 0   | 185 | 30  | 1.12 | 55  | :wailing
  swinging  | 0   | 12 | -13 | 240 | 6   | 1.05 | 65  | :wailing
  rejoining | 0   | 4  | -11 | 290 | -16 | 0.9  | 20  | :wailing
  wobbling  | 0.2 | 0  | 4   | 330 | 8   | 1.06 | -10 | :bereft
  staring   | 0.6 | 0  | -2  | 352 | -4  | 0.96 | -40 | :bereft
  resuming  | 1   | 0  | 0   | 360 | 0   | 1    | 0   | :bereft
}

pub fn losing(gait: Gait, frame: Frame) -> Pose {
  key = Swerve.all[frame]
  swing = track.siding_offset(plate_home.x - track.junction_x(frame))
  Pose {
    place: plate_home + point(-key.back, swing),
    tip: key.tip,
    spin: key.spin,
    lean: key.lean,
    stretch: key.stretch,
    back_arm: key.arms * 0.7,
    front_arm: key.arms,
    effort: key.effort,
    mood: key.mood,
  }.with_bounce(gait, frame)
}

// A catching strip, frame by frame. The topping lands in `struck`.
table Catch | effort: F64 | splat: F64 | hop: F64 | lean: F64 | stretch: F64 | arms: F64
    | mood: Mood {
  bald        | 1   | 0    | 0 | 0  | 1    | 0   | :bereft
  listening   | 0.7 | 0    | 0 | 0  | 1    | -10 | :wary
  glancing    | 0.4 | 0    | 0 | -6 | 1.04 | 0   | :wary
  gaping      | 0.1 | 0    | 0 | 6  | 1.05 | 35  | :dreading
  cowering    | 0   | 0    | 0 | 14 | 0.88 | 65  | :dreading
  bracing     | 0   | 0    | 0 | 7  | 0.74 | 75  | :wincing
  struck      | 0   | 1    | 0 | 8  | 1    | 25  | :flattened
  pancaked    | 0   | 0.9  | 0 | 4  | 1    | 0   | :flattened
  peeling     | 0   | 0.65 | 0 | -5 | 1    | -8  | :flattened
  springing   | 0.1 | 0    | 7 | -3 | 1.16 | 45  | :puzzled
  inspecting  | 0.5 | 0    | 0 | 3  | 0.88 | 60  | :puzzled
  carrying_on | 1   | 0    | 0 | 0  | 1    | 0   | :pleased
}

pub fn catching(gait: Gait, topping: Topping, frame: Frame) -> Pose {
  key = Catch.all[frame]
  Pose {
    place: plate_home + point(0, 5 * key.splat),
    hop: key.hop,
    lean: key.lean,
    stretch: key.stretch * (1 - key.splat * topping.weight),
    back_arm: key.arms * 0.7,
    front_arm: key.arms,
    splat: key.splat,
    effort: key.effort,
    mood: key.mood,
  }.with_bounce(gait, frame)
}

// Mixes in as much of the hurrying loop as the pose's effort asks for, so that a strip can ease out
// of the loop and back into it. Every strip begins and ends at full effort, which is why they join.
fn Pose.with_bounce(self, gait: Gait, frame: Frame) -> Pose {
  bounce = hurrying(gait, frame)
  Pose {
    ..self,
    place: @place.mix(bounce.place, @effort),
    tip: mix(@tip, bounce.tip, @effort),
    hop: mix(@hop, bounce.hop, @effort),
    lean: mix(@lean, bounce.lean, @effort),
    stretch: mix(@stretch, bounce.stretch, @effort),
    back_arm: mix(@back_arm, bounce.back_arm, @effort),
    front_arm: mix(@front_arm, bounce.front_arm, @effort),
  }
}
