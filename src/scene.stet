// All that's in one frame of a strip.
import ./acting { Pose }
import ./commuter
import ./drawing { Drawing }
import ./effects
import ./hats
import ./layout { Frame, frame_width }
import ./menu { Menu }
import ./strips { Strip }
import ./track

pub fn frame(menu: Menu, strip: Strip, frame: Frame) -> Drawing {
  var scene = track.belt(frame_width, frame)
  if strip.act == :losing { scene.add(track.junction(track.junction_x(frame))) }
  if strip.act is not :catching(_) { scene.add(figure(menu, strip, frame)) }
  scene
}

fn pose_in(menu: Menu, strip: Strip, frame: Frame) -> Pose {
  gait = menu.commuters[strip.plate].gait
  if strip.act == :losing { acting.losing(gait, frame) } else { acting.hurrying(gait, frame) }
}

// The commuter and what it's wearing, which never leave the frame.
fn figure(menu: Menu, strip: Strip, frame: Frame) -> Drawing {
  rider = menu.commuters[strip.plate]
  pose = pose_in(menu, strip, frame)
  time = acting.rhythm(rider.gait, frame)
  var body = commuter.draw(rider, pose)
  body.add(hats.worn(menu, rider.topping, pose, time))

  var figure = effects.speed_lines(pose, time)
  figure.add(effects.swirl(pose))
  figure.add(body.shadowed())
  figure.add(effects.sparks(pose))
  figure
}
