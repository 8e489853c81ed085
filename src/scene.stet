// All that's in one frame of a strip.
import ./acting { Pose }
import ./commuter
import ./drawing { Drawing }
import ./effects
import ./flight { Spot }
import ./hats { Piece }
import ./layout { Frame, frame_width }
import ./menu { Menu, Topping }
import ./strips { Strip }
import ./track

pub fn frame(menu: Menu, strip: Strip, frame: Frame) -> Drawing {
  var scene = track.belt(frame_width, frame)
  if strip.act == :losing { scene.add(track.junction(track.junction_x(frame))) }
  if strip.act is not :catching(_) {
    scene.add(figure(menu, strip, frame))
    scene.add(airborne(menu, strip, frame))
  }

  scene
}

fn pose_in(menu: Menu, strip: Strip, frame: Frame) -> Pose {
  gait = menu.commuters[strip.plate].gait
  if strip.act == :losing { acting.losing(gait, frame) } else { acting.hurrying(gait, frame) }
}

fn topping_in(menu: Menu, strip: Strip) -> Topping { menu.commuters[strip.plate].topping }

// Where a piece of the strip's topping is. If it's `elsewhere`, another plate is wearing it.
type Sighting = worn | flying(Spot) | elsewhere

fn sighting(menu: Menu, strip: Strip, piece: Piece, frame: Frame) -> Sighting {
  if strip.act != :losing { return :worn }
  match menu.throw(topping_in(menu, strip)).in_losing_strip(piece.delay(), frame) {
    :on_thrower => :worn
    :flying(spot) => :flying(spot)
    :on_catcher => :elsewhere
  }
}

// What's in the air, which may reach past the frame's edge.
fn airborne(menu: Menu, strip: Strip, frame: Frame) -> Drawing {
  var air = Drawing {}
  for piece in hats.pieces(menu, topping_in(menu, strip)) {
    if sighting(menu, strip, piece, frame) is :flying(spot) { air.add(piece.flying(spot)) }
  }

  air.shadowed()
}

// The commuter and what it's wearing, which never leave the frame.
fn figure(menu: Menu, strip: Strip, frame: Frame) -> Drawing {
  rider = menu.commuters[strip.plate]
  pose = pose_in(menu, strip, frame)
  time = acting.rhythm(rider.gait, frame)
  var body = commuter.draw(rider, pose)
  for piece in hats.pieces(menu, topping_in(menu, strip)) {
    if sighting(menu, strip, piece, frame) is :worn { body.add(piece.worn(pose, time)) }
  }

  var figure = effects.speed_lines(pose, time)
  figure.add(effects.swirl(pose))
  figure.add(body.shadowed())
  figure.add(effects.sparks(pose))
  figure
}
