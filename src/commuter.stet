// A plate and its rice, without the topping.
import ./acting { Pose, rice_height }
import ./drawing { Drawing }
import ./faces
import ./geometry { Point, direction, ellipse, point }
import ./menu { Commuter }
import ./palette { cream, vermilion }
import ./picture { Color, rgb }

const rice_half_width = 38.0
const rice_edge_steps = 120
const rice_color = rgb(0xfffaea)
const rice_shade = rgb(0xecd2a0)
const leather = rgb(0x8a4a26)

pub fn draw(commuter: Commuter, pose: Pose) -> Drawing {
  var figure = plate(commuter.glaze, pose.spin).placed(pose.place, pose.tip)
  back_shoulder = pose.on_rice(point(4 - rice_half_width, -21))
  back_hand = back_shoulder + direction(180 + pose.back_arm + pose.tip) * 19
  figure.add(briefcase().placed(back_hand, 20 + pose.back_arm / 2))
  figure.add(arm(back_shoulder, back_hand))

  front_shoulder = pose.on_rice(point(rice_half_width - 4, -21))
  reach = 19 + max(pose.lean, 0) / 2
  figure.add(arm(front_shoulder, front_shoulder + direction(pose.tip - pose.front_arm) * reach))

  var body = rice()
  body.add(faces.face(commuter.persona, pose.mood).placed(point(5, -25)))
  figure.add(body.warped(spot => pose.on_rice(spot)))
  figure
}

// The spots on the rim, one of which is big, show how far the plate has turned.
fn plate(glaze: Color, spin: F64) -> Drawing {
  var plate = Drawing {}
  plate.blob(ellipse(point(0, 6), 36, 9), glaze.mix(palette.ink, 0.5), 4.5)
  plate.blob(ellipse(point(0, 0), 57, 12.5), glaze)
  plate.fill(ellipse(point(2, 0), 42, 6), glaze.mix(palette.ink, 0.3))
  for spot in 0..9 {
    center = direction(spin + 40 * F64(spot) + 30) * point(48, 7.8)
    plate.fill(ellipse(center, if spot == 0 { 6 } else { 3 }, 1.7), cream)
  }

  plate
}

// A loaf with a lumpy edge, standing on the origin.
fn rice() -> Drawing {
  edge = geometry.sample(0, 360, rice_edge_steps, angle => {
    lump = 0.96 + 0.06 * (angle * 7.5).to_radians().sin().abs()
    boxy = direction(angle).map(part => part.abs().pow(0.62).copysign(part))
    point(0, -rice_height / 2) + boxy * point(rice_half_width, rice_height / 2) * lump
  })

  var rice = Drawing {}
  rice.fill(edge, rice_shade)
  rice.fill(edge.map(spot => point(spot.x * 0.92 - 2, spot.y * 0.9 - 5.5)), rice_color)
  for (x, y, angle) in [
    (-28.0, -29.0, 70.0),
    (-27.0, -14.0, 20.0),
    (-17.0, -9.0, -15.0),
    (-20.0, -40.0, -30.0),
    (4.0, -45.0, 10.0),
  ] {
    rice.flick(
      [point(x, y) - direction(angle) * 3.5, point(x, y) + direction(angle) * 3.5],
      3,
      rice_shade,
    )
  }

  rice.outline(edge)
  rice
}

fn arm(shoulder: Point, hand: Point) -> Drawing {
  var arm = Drawing {}
  arm.line([shoulder, hand], 9, vermilion)
  arm.dot(hand, 6.5, vermilion)
  arm.line([shoulder, hand], 3.5, rice_color)
  arm.dot(hand, 3.8, rice_color)
  arm
}

// It hangs from the origin.
fn briefcase() -> Drawing {
  var case = Drawing {}
  case.blob([point(-11, 6), point(11, 6), point(11, 20), point(-11, 20), point(-11, 6)], leather, 4)
  case.flick([point(-8, 10), point(6, 10)], 2, cream)
  case.dot(point(0, 14), 2, palette.gold)
  case
}
