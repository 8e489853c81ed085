import ./layout { Row, frame_height }
import ./menu { Topping }
import ./picture { Picture }
import ./raster
import ./roe
import ./strips { strip_in }

// The farthest that any point of a drawing has moved. Both have to have the same strokes.
fn farthest_move(before: Drawing, after: Drawing) -> F64 {
  (from, to) = (nibs(before), nibs(after))
  expect from.size == to.size
  List.filled_by(from.size, at => (to[at].center - from[at].center).length()).max() else 0
}

fn nibs(drawing: Drawing) -> List<raster.Nib> {
  drawing.coats.flat_map(coat => coat.shapes.flat_map(shape => shape.nibs()))
}

test "a hurrying loop's join is no bigger a step than its others" (seed: Int, plate: Plate) {
  menu = Menu(seed)
  frames = List.filled_by(frames_per_strip, at => figure(menu, Strip { plate, act: :hurrying }, at))
  steps = List.filled_by(frames.size - 1, at => farthest_move(frames[at], frames[at + 1]))
  expect steps.all(step => step > 1)
  expect steps.any(step => step >= farthest_move(frames[frames.size - 1], frames[0]))
}

test "a losing strip starts just as a hurrying loop does" (seed: Int, plate: Plate) {
  menu = Menu(seed)
  expect painted(frame(menu, Strip { plate, act: :losing }, 0)).rows
    == painted(frame(menu, Strip { plate, act: :hurrying }, 0)).rows
}

fn painted(drawing: Drawing) -> Picture {
  var canvas = Picture(frame_width, frame_height, picture.rgb(0x808080))
  drawing.paint_on(edit canvas)
  canvas
}

fn is_inside_frame(drawing: Drawing) -> Bool {
  nibs(drawing).all(nib => {
    (center, reach) = (nib.center, nib.radius)
    reach <= center.x <= frame_width - reach and reach <= center.y <= frame_height - reach
  })
}

test "the frame's edge never cuts a commuter" (seed: Int, row: Row) {
  menu = Menu(seed)
  for at in 0..frames_per_strip { expect is_inside_frame(figure(menu, strip_in(row), at)) }
}

fn eggs_in(drawing: Drawing) -> Size { drawing.coats.count(coat => coat.color == roe.yolk) }

fn plate_with(menu: Menu, topping: Topping) -> Plate {
  menu.commuters.find_where(commuter => commuter.topping == topping) else panic("it's on the menu")
}

test "the eggs leave together, apart from the late one" (seed: Int) {
  menu = Menu(seed)
  strip = Strip { plate: plate_with(menu, :roe), act: :losing }
  expect eggs_in(figure(menu, strip, 4)) == menu.eggs.size
  expect eggs_in(figure(menu, strip, 5)) == 0
  expect eggs_in(airborne(menu, strip, 5)) == menu.eggs.size
  yolks = airborne(menu, strip, 10).coats.filter(coat => coat.color == roe.yolk)
  expect nibs(Drawing { coats: yolks }).count(nib => nib.center.x < frame_width - 8) == 1
}
