// These look at the track in whole frames, wherever no commuter or topping is in the way.
import ./helpers { is_same_paint, painted }
import ./layout { frame_height }
import ./menu { Menu, Plate }
import ./picture { Color }
import ./scene
import ./strips { Act, Strip }

// A frame's pixels, with none for those that are in the way.
type View = List<List<Color?>>

fn view(menu: Menu, strip: Strip, frame: Frame) -> View {
  var in_front = scene.figure(menu, strip, frame)
  in_front.add(scene.airborne(menu, strip, frame))

  // Dark paint shows on white, and light paint on black.
  (black, white) = (rgb(0), rgb(0xffffff))
  (on_black, on_white) = (painted(in_front, board: black), painted(in_front, board: white))
  whole = painted(scene.frame(menu, strip, frame))
  List.filled_by(frame_height, y => List.filled_by(frame_width, x => {
    is_clear = on_black.rows[y][x] == black and on_white.rows[y][x] == white
    if is_clear { whole.rows[y][x] } else { none }
  }))
}

// How many pixels of `view` aren't like the one in `wider` that's `shift` farther right.
fn mismatches(view: View, wider: View, shift: Size) -> Int {
  var count = 0
  for y, row in view {
    for x, pixel in row {
      if pixel is some(color) and wider[y].get(x + shift) is some(some(other)) {
        if not is_same_paint(color, other) { count += 1 }
      }
    }
  }

  count
}

// A plate's strips, chained as README.md says, and then the start of another hurrying loop.
fn journey(plate: Plate, thrower: Plate) -> List<(Strip, Frame)> {
  acts: List<Act> = [:hurrying, :hurrying, :losing, :catching(thrower)]
  acts.flat_map(act => List.filled_by(12, frame => (Strip { plate, act }, frame)))
    + [(Strip { plate, act: :hurrying }, 0)]
}

test "the whole track slides 32 pixels in every frame, across every join" {
  menu = Menu(7)
  views = journey(0, 1).map(((strip, frame)) => view(menu, strip, frame))
  for at in 1..views.size {
    expect mismatches(views[at], views[at - 1], 32) == 0

    // A track with no marks on it would pass at any speed.
    expect mismatches(views[at], views[at - 1], 0) > 50
  }
}

test "two losing frames side by side show one junction" {
  menu = Menu(7)
  at = each(0..6)
  var both = belt(2 * frame_width, at)
  both.add(junction(junction_x(at)))
  whole: View = painted(both, 2 * frame_width).rows.map(row => row.map(color => some(color)))
  expect mismatches(view(menu, Strip { plate: 0, act: :losing }, at), whole, 0) == 0
  expect mismatches(view(menu, Strip { plate: 1, act: :losing }, at + 6), whole, frame_width) == 0
}
