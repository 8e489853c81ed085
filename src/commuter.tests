// These measure the plate and the rice in the strips' frames.
import ./acting { Mood }
import ./helpers { flesh, middle, points_in }
import ./layout { Frame, Row }
import ./menu { Menu, Persona, Plate }
import ./scene
import ./strips { Strip, strip_in }
import ./track

// The outlines of the areas that are filled with a color, from back to front.
fn areas_in(drawing: Drawing, color: Color) -> List<List<Point>> {
  drawing.coats
    .filter(coat => coat.color == color)
    .flat_map(coat => coat.shapes)
    .filter_map(shape => if shape is :area(corners) { corners } else { none })
}

// From the middle of the rice's base to the middle of its top.
fn backbone(drawing: Drawing) -> (Point, Point) {
  // `rice` draws its edge clockwise from the right, so those are a quarter and three quarters of
  // the way around.
  edge = areas_in(drawing, rice_shade)[0]
  (edge[rice_edge_steps / 4], edge[3 * rice_edge_steps / 4])
}

fn frames_of(menu: Menu, strip: Strip) -> List<Drawing> {
  List.filled_by(12, frame => scene.frame(menu, strip, frame))
}

test "a losing plate follows the siding that's painted under it" (seed: Int, plate: Plate) {
  menu = Menu(seed)
  strip = Strip { plate, act: :losing }
  var deepest = 0.0
  for at, frame in frames_of(menu, strip) {
    // The siding is filled with the slats' color, and the plate is over x = 96. The straight belt's
    // near edge is at 142, and a plate rides 15 above the edge.
    slats = points_in(frame, track.slat_color).filter(spot => (spot.x - 96).abs() < 4)
    edge = max(slats.map(spot => spot.y).max() else 0, 142)
    rim = areas_in(scene.figure(menu, strip, at), menu.commuters[plate].glaze)[0]
    expect (middle(rim).y - (edge - 15)).abs() < 3
    deepest = max(deepest, edge - 142)
  }

  expect deepest > 20
}

test "a losing plate turns right round, and its rice leans after the topping" (
  seed: Int,
  plate: Plate,
) {
  menu = Menu(seed)
  figures = List.filled_by(12, at => scene.figure(menu, Strip { plate, act: :losing }, at))

  // How far ahead of the rice's base the big spot on the rim is.
  spots = figures.map(figure => middle(areas_in(figure, cream)[0]).x - backbone(figure).0.x)
  expect spots[0] > 30 and spots[5] < -30 and spots[11] > 30
  for (base, top) in figures[5..7].map(figure => backbone(figure)) { expect top.x - base.x > 25 }
}

test "the rice is flattened in the frame where the topping lands, and gets up again" (
  seed: Int,
  plate: Plate,
) {
  strip = strip_in(5 * plate + each(2..5))
  heights = frames_of(Menu(seed), strip).map(frame => backbone(frame).0.y - backbone(frame).1.y)
  expect heights[6] < rice_height / 2 and heights.min() == heights[6]
  expect heights[0] > 0.8 * rice_height and heights[11] > 0.8 * rice_height
}

test "a topping that's worn sits on top of the rice" (seed: Int, row: Row) {
  (menu, strip) = (Menu(seed), strip_in(row))
  for at in 0..12 {
    figure = scene.figure(menu, strip, at)
    worn = points_in(figure, flesh(strip.topping(menu)))
    if worn.is_empty() { continue }

    // It reaches out on both sides and above, and down to within an egg's radius of the rice.
    offsets = worn.map(spot => spot - backbone(figure).1)
    expect offsets.any(spot => spot.x < -20) and offsets.any(spot => spot.x > 20)
    expect offsets.any(spot => spot.y < 0) and offsets.any(spot => spot.y > -9)
  }
}

test "the rice is outlined in vermilion, and it and the topping cast shadows" (
  seed: Int,
  row: Row,
  at: Frame,
) {
  (menu, strip) = (Menu(seed), strip_in(row))
  frame = scene.frame(menu, strip, at)
  (edge, outlines) = (areas_in(frame, rice_shade)[0], points_in(frame, vermilion))
  expect edge.all(spot => outlines.has(spot))

  shadows = points_in(frame, palette.shadow)
  for spot in [edge[0], points_in(frame, flesh(strip.topping(menu)))[0]] {
    expect shadows.any(shadow => (shadow - spot - point(4, 4)).length() < 1e-6)
  }
}

test "every persona and mood has a face of its own" {
  var rider = Menu(0).commuters[0], seen = List<Drawing>()
  for persona in Persona.all {
    rider.persona = persona
    for mood in Mood.all {
      figure = draw(rider, Pose { place: point(0, 0), mood })
      expect not seen.has(figure)
      seen.push(figure)
    }
  }
}
