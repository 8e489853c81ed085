// A topping's flight from one plate to the next. A losing strip and a catching strip are two
// windows on the same flight: the catcher's is one frame's width to the right, and starts later.
import ./layout { Frame, frame_width, frames_per_strip }

// How many frames after the losing strip a catching strip starts.
pub const catch_lag = 6

// The frame of a losing strip in which the topping is last worn.
const takeoff = 4
const stage_count = 8
const start_x = frame_width / 2
const start_height = 102

// How far a flight has got. The topping crosses from one strip to the other in stage 4.
pub type Stage = Int where 0 <= it < stage_count

// For how many frames an egg hangs in the air before it follows the others.
pub type Delay = Int where 0 <= it <= 3

pub type Rise = Int where 18 <= it <= 24
pub type Degrees = Int where -45 <= it <= 45

// `rise` and `tilt` are reached in mid-flight, and `tumble` is how far it turns in each frame.
pub data Throw { rise: Rise, tilt: Degrees, tumble: Degrees }

// In pixels from the frame's left and bottom edges, and degrees clockwise.
pub data Spot { stage: Stage, x: Int, height: Int, tilt: Int }

pub type Whereabouts = on_thrower | flying(Spot) | on_catcher

// The arc is flat on top, since the topping carries straight on.
table percent_risen(stage: Stage) -> Int {
  0     => 0
  1     => 50
  2     => 85
  3..=5 => 100
  6     => 95
  7     => 70
}

// `time` counts frames from the start of the losing strip, and `left` is the window's left edge.
fn Throw.locate(self, delay: Delay, time: Int, left: Int) -> Whereabouts {
  if time <= takeoff { return :on_thrower }
  stage = max(time - takeoff - delay, 0)
  if stage >= stage_count { return :on_catcher }
  :flying(Spot {
    stage,
    x: start_x + stage * frame_width / stage_count - left,
    height: start_height + @rise * percent_risen(stage) / 100,
    tilt: @tumble * stage + @tilt * percent_risen(stage) / 100,
  })
}

pub fn Throw.in_losing_strip(self, delay: Delay, frame: Frame) -> Whereabouts {
  @locate(delay, frame, 0)
}

pub fn Throw.in_catching_strip(self, delay: Delay, frame: Frame) -> Whereabouts {
  @locate(delay, frame + catch_lag, frame_width)
}

// However late it is, a piece has reached the right edge when the losing strip ends, and hasn't yet
// come in over the left edge when the catching strip starts. The other promises about a flight are
// proved in scene.stet, where they also cover which throw and which window each strip uses.
pub proof fn crosses_while_both_play(throw: Throw, delay: Delay) {
  claim throw.in_losing_strip(delay, frames_per_strip - 1) is :flying(spot)
    and spot.x >= frame_width
  claim throw.in_catching_strip(delay, 0) is :flying(spot) and spot.x < 0
}
