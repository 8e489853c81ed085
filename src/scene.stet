// All that's in one frame of a strip.
import ./acting
import ./commuter
import ./drawing { Drawing }
import ./geometry { point, wave }
import ./hats
import ./layout { Frame, frame_width }
import ./menu { Menu }
import ./palette
import ./strips { Strip }
import ./track

pub fn frame(menu: Menu, strip: Strip, frame: Frame) -> Drawing {
  var scene = track.belt(frame_width, frame)
  if strip.act == :hurrying { scene.add(figure(menu, strip, frame)) }
  scene
}

// The commuter, who never leaves the frame.
fn figure(menu: Menu, strip: Strip, frame: Frame) -> Drawing {
  rider = menu.commuters[strip.plate]
  pose = acting.hurrying(rider.gait, frame)
  time = acting.rhythm(rider.gait, frame)
  var figure = speed_lines(time)
  var body = commuter.draw(rider, pose)
  body.add(hats.worn(menu, rider.topping, pose, time))
  figure.add(body.shadowed())
  figure
}

fn speed_lines(time: F64) -> Drawing {
  var lines = Drawing {}
  for nth, y in [56.0, 71.0, 86.0] {
    surge = wave(time + F64(nth) / 3)
    lines.flick([point(38 + 6 * surge, y), point(13 + 7 * surge, y)], 3.5, palette.cream)
  }

  lines
}
