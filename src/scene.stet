// All that's in one frame of a strip. The proofs at the end keep two of README.md's promises, the
// handoff and the landing.
import ./acting { Pose }
import ./commuter
import ./drawing { Drawing }
import ./effects
import ./flight { Spot, catch_lag }
import ./hats { Piece }
import ./layout { Frame, frame_width, frames_per_strip }
import ./menu { Menu, Plate, Swaps, plate_count }
import ./strips { Strip }
import ./track

pub fn frame(menu: Menu, strip: Strip, frame: Frame) -> Drawing {
  var scene = track.belt(frame_width, frame)
  if strip.act == :losing { scene.add(track.junction(track.junction_x(frame))) }
  scene.add(figure(menu, strip, frame))
  scene.add(airborne(menu, strip, frame))
  scene
}

fn pose_in(menu: Menu, strip: Strip, frame: Frame) -> Pose {
  gait = menu.commuters[strip.plate].gait
  match strip.act {
    :hurrying => acting.hurrying(gait, frame)
    :losing => acting.losing(gait, frame)
    :catching(_) => acting.catching(gait, strip.topping(menu), frame)
  }
}

// Where a piece of the strip's topping is. If it's `elsewhere`, another plate is wearing it.
type Sighting = worn | flying(Spot) | elsewhere

fn sighting(menu: Menu, strip: Strip, piece: Piece, frame: Frame) -> Sighting {
  throw = menu.throw(strip.topping(menu))
  match strip.act {
    :hurrying => :worn
    :losing => match throw.in_losing_strip(piece.delay(), frame) {
      :on_thrower => :worn
      :flying(spot) => :flying(spot)
      :on_catcher => :elsewhere
    }
    :catching(_) => match throw.in_catching_strip(piece.delay(), frame) {
      :on_thrower => :elsewhere
      :flying(spot) => :flying(spot)
      :on_catcher => :worn
    }
  }
}

// What's in the air, which may reach past the frame's edge.
pub fn airborne(menu: Menu, strip: Strip, frame: Frame) -> Drawing {
  var air = Drawing {}
  for piece in hats.pieces(menu, strip.topping(menu)) {
    if sighting(menu, strip, piece, frame) is :flying(spot) { air.add(piece.flying(spot)) }
  }

  air.shadowed()
}

// The commuter and what it's wearing, which never leave the frame.
pub fn figure(menu: Menu, strip: Strip, frame: Frame) -> Drawing {
  rider = menu.commuters[strip.plate]
  pose = pose_in(menu, strip, frame)
  time = acting.rhythm(rider.gait, frame)
  var body = commuter.draw(rider, pose)
  for piece in hats.pieces(menu, strip.topping(menu)) {
    if sighting(menu, strip, piece, frame) is :worn { body.add(piece.worn(pose, time)) }
  }

  var figure = effects.speed_lines(pose, time)
  figure.add(effects.swirl(pose))
  figure.add(effects.burst(pose, rider.glaze))
  figure.add(body.shadowed())
  figure.add(effects.sparks(pose))
  figure.add(effects.daze(pose, F64(frame) / 9))
  figure
}

// The handoff: whoever is catching it, a topping comes in at the height and tilt at which it went
// out.
pub proof fn any_catcher_will_do(
  menu: Menu,
  thrower: Plate,
  catcher: Plate,
  piece: Piece,
  frame: Frame,
) {
  require frame >= catch_lag

  spec leaving = sighting(menu, Strip { plate: thrower, act: :losing }, piece, frame)
  spec entering =
    sighting(menu, Strip { plate: catcher, act: :catching(thrower) }, piece, frame - catch_lag)
  claim leaving is :flying(out)
    and entering is :flying(into)
    and identical(into, Spot { ..out, x: out.x - frame_width })
}

// The handoff, between sheets: a topping flies the same way on each of a seed's sheets, whichever
// plate has been passed it.
pub proof fn any_sheet_will_do(menu: Menu, swaps: Swaps, owner: Plate, piece: Piece, frame: Frame) {
  spec heir = (owner + swaps) % plate_count
  claim identical(
    sighting(menu, Strip { plate: owner, act: :losing }, piece, frame),
    sighting(menu.swapped(swaps), Strip { plate: heir, act: :losing }, piece, frame),
  )
}

// The handoff, from frame to frame: in every strip, a piece that's in the air is seen 24 pixels
// farther on in the next frame. Only the late egg may wait, and only over its thrower.
pub proof fn seen_to_carry_on(menu: Menu, strip: Strip, piece: Piece, frame: Frame) {
  require frame < frames_per_strip - 1

  spec before = sighting(menu, strip, piece, frame)
  spec after = sighting(menu, strip, piece, frame + 1)
  spec is_late = piece is :egg(egg) and egg.is_late
  spec thrower_x = if strip.act == :losing { frame_width / 2 } else { -frame_width / 2 }
  claim if before is :flying(from) and after is :flying(to) {
    to.x == from.x + 24 or (is_late and from.x == thrower_x and to.x == thrower_x)
  }

  // It waits just as long as its flight is in stage 0.
  claim if before is :flying(from) and after is :flying(to) { (to.x == from.x) == (to.stage == 0) }
}

// The landing: no piece goes missing on the way, or jumps back. The thrower wears it until frame 4,
// and then it's in the air until it lands for good: in catching frame 6, or in frame 9 if it's the
// late egg.
pub proof fn no_piece_vanishes(
  menu: Menu,
  thrower: Plate,
  catcher: Plate,
  piece: Piece,
  frame: Frame,
) {
  spec leaving = sighting(menu, Strip { plate: thrower, act: :losing }, piece, frame)
  spec entering = sighting(menu, Strip { plate: catcher, act: :catching(thrower) }, piece, frame)
  spec landing = if piece is :egg(egg) and egg.is_late { 9 } else { 6 }
  claim if frame <= 4 { leaving is :worn } else { leaving is :flying(_) }
  claim if frame < landing { entering is :flying(_) } else { entering is :worn }
}
