import ./geometry
import ./helpers { expect_shows, is_same_paint, nibs, painted }
import ./layout { Row, frame_height }
import ./menu { Topping }
import ./palette
import ./picture { Picture, Rect }
import ./raster
import ./roe
import ./strips { Act, strip_in }

// Picks one of the three plates that aren't the thrower.
type Other = Int where 1 <= it <= 3

// The farthest that any point of a drawing has moved. Both have to have the same strokes.
fn farthest_move(before: Drawing, after: Drawing) -> F64 {
  (from, to) = (nibs(before), nibs(after))
  expect from.size == to.size
  List.filled_by(from.size, at => (to[at].center - from[at].center).length()).max() else 0
}

test "a hurrying loop's join is no bigger a step than its others" (seed: Int, plate: Plate) {
  menu = Menu(seed)
  frames = List.filled_by(frames_per_strip, at => figure(menu, Strip { plate, act: :hurrying }, at))
  steps = List.filled_by(frames.size - 1, at => farthest_move(frames[at], frames[at + 1]))
  expect steps.all(step => step > 1)
  expect steps.any(step => step >= farthest_move(frames[frames.size - 1], frames[0]))
}

test "the step across a loop's join is also drawn one bounce earlier" (seed: Int, plate: Plate) {
  menu = Menu(seed)
  (strip, bounce) = (Strip { plate, act: :hurrying }, 12 / menu.commuters[plate].gait.bounces)
  expect figure(menu, strip, 11) == figure(menu, strip, bounce - 1)
  expect figure(menu, strip, 0) == figure(menu, strip, bounce)
}

// A bounce that snapped back would do so in every loop, so the tests above would pass it. This goes
// through one in its twelve smallest steps, and looks at each point on its own.
test "no part of a hurrying commuter snaps back as a bounce starts again" (
  seed: Int,
  plate: Plate,
) {
  var menu = Menu(seed), steps = List<List<raster.Nib>>()
  for head_start in 0..frames_per_strip {
    menu.commuters[plate].gait.head_start = head_start
    steps.push(nibs(figure(menu, Strip { plate, act: :hurrying }, 0)))
  }

  for at in 0..steps[0].size {
    path = steps.map(step => step[at].center)
    moves = List.filled_by(path.size - 1, nth => (path[nth + 1] - path[nth]).length())
    around = (path[0] - path[path.size - 1]).length()

    // A smooth bounce may well be at its fastest there.
    expect moves.any(move => around <= 1.5 * move)
  }
}

test "a losing strip starts just as a hurrying loop does" (seed: Int, plate: Plate) {
  menu = Menu(seed)
  expect painted(frame(menu, Strip { plate, act: :losing }, 0)).rows
    == painted(frame(menu, Strip { plate, act: :hurrying }, 0)).rows
}

fn is_inside_frame(drawing: Drawing, left: F64 = 0) -> Bool {
  nibs(drawing).all(nib => {
    (center, reach) = (nib.center, nib.radius)
    left + reach <= center.x <= frame_width - reach and reach <= center.y <= frame_height - reach
  })
}

test "the frame's edge never cuts a commuter" (seed: Int, row: Row) {
  menu = Menu(seed)
  for at in 0..frames_per_strip { expect is_inside_frame(figure(menu, strip_in(row), at)) }
}

fn eggs_in(drawing: Drawing) -> Size { drawing.coats.count(coat => coat.color == roe.yolk) }

test "the eggs leave together, apart from the late one" (seed: Int) {
  menu = Menu(seed)
  strip = Strip { plate: menu.plate_with(:roe), act: :losing }
  expect eggs_in(figure(menu, strip, 4)) == menu.eggs.size
  expect eggs_in(figure(menu, strip, 5)) == 0
  expect eggs_in(airborne(menu, strip, 5)) == menu.eggs.size
  yolks = airborne(menu, strip, 10).coats.filter(coat => coat.color == roe.yolk)
  expect nibs(Drawing { coats: yolks }).count(nib => nib.center.x < frame_width - 8) == 1
}

test "every egg is drawn once in each frame of the thrower's strips" (seed: Int) {
  menu = Menu(seed)
  strip = Strip { plate: menu.plate_with(:roe), act: each(:hurrying, :losing) }
  for at in 0..frames_per_strip { expect eggs_in(frame(menu, strip, at)) == menu.eggs.size }
}

// This is why nothing is lost between the strips, or appears from nowhere.
test "a topping only crosses the shared edge, and only while both strips play" (
  seed: Int,
  thrower: Plate,
) {
  menu = Menu(seed)
  losing = Strip { plate: thrower, act: :losing }
  catching = Strip { plate: (thrower + 1) % 4, act: :catching(thrower) }
  for at in 0..catch_lag {
    expect is_inside_frame(airborne(menu, losing, at))
    expect is_inside_frame(airborne(menu, catching, at), left: -frame_width)
    expect is_inside_frame(airborne(menu, catching, at + catch_lag))
  }
}

fn side_by_side(frames: [Picture]) -> Picture {
  var canvas = Picture(frames.size * frame_width, frame_height, palette.ink)
  for nth, part in frames {
    area = Rect { left: nth * frame_width, top: 0, width: frame_width, height: frame_height }
    canvas.paste(part, area)
  }

  canvas
}

test "the two frames, side by side, show one whole topping" (
  seed: Int,
  thrower: Plate,
  other: Other,
  at: Frame,
) {
  menu = Menu(seed)
  catcher = (thrower + other) % 4
  moment = at % catch_lag
  losing = Strip { plate: thrower, act: :losing }
  left = painted(frame(menu, losing, moment + catch_lag))
  right = painted(frame(menu, Strip { plate: catcher, act: :catching(thrower) }, moment))
  whole = airborne(menu, losing, moment + catch_lag)
  compared = expect_shows(side_by_side([left, right]), whole, left: 0, width: 2 * frame_width)
  expect compared.size > 1000
}

// Counts eggs as a person would, by the patches of yolk that can be seen.
fn visible_eggs(canvas: Picture) -> Int {
  var unseen = Set<(Int, Int)>(), eggs = 0
  for y, row in canvas.rows {
    for x, color in row {
      if color == roe.yolk { unseen.add((x, y)) }
    }
  }

  for start in unseen.keys() {
    var to_visit: List<(Int, Int)> = [start], area = 0
    while to_visit.pop() is some((x, y)) {
      if not unseen.has((x, y)) { continue }
      _ = unseen.swap_remove((x, y))
      area += 1
      to_visit.extend([(x - 1, y), (x + 1, y), (x, y - 1), (x, y + 1)])
    }

    if area >= 10 { eggs += 1 }
  }

  eggs
}

test "as many eggs can be seen on the catcher as were on the thrower" (seed: Int, other: Other) {
  menu = Menu(seed)
  thrower = menu.plate_with(:roe)
  catching = Strip { plate: (thrower + other) % 4, act: :catching(thrower) }
  before = visible_eggs(painted(frame(menu, Strip { plate: thrower, act: :losing }, 0)))
  expect before == menu.eggs.size
  expect visible_eggs(painted(frame(menu, catching, frames_per_strip - 1))) == before
  for at in 0..frames_per_strip { expect eggs_in(frame(menu, catching, at)) == before }
}

// Seed 9 once threw its salmon through the top of the frame.
test "the highest and steepest throws stay below the top of the frame" {
  var menu = Menu { ..Menu(9), rise: 24, tilt: each(-14, 0, 14) }
  menu.commuters[0].topping = each(Topping.all)
  for at in 0..catch_lag {
    flying = airborne(menu, Strip { plate: 1, act: :catching(0) }, at)
    expect is_inside_frame(flying, left: -frame_width)
  }
}

// Seed 17's once began its streaks in the strip before, which had ended.
test "the late egg is wholly in the catching strip once the losing strip ends" {
  menu = Menu(17)
  expect is_inside_frame(airborne(menu, Strip { plate: 0, act: :catching(3) }, catch_lag))
}

test "a catch ends on a swapped sheet's hurrying loop, apart from the smile" (
  seed: Int,
  thrower: Plate,
  other: Other,
) {
  menu = Menu(seed)
  (plate, last) = ((thrower + other) % 4, frames_per_strip - 1)
  caught = painted(frame(menu, Strip { plate, act: :catching(thrower) }, last))
  hurrying = painted(frame(menu.swapped(other), Strip { plate, act: :hurrying }, last))
  expect_same_but_face(caught, hurrying, acting.hurrying(menu.commuters[plate].gait, last))
}

fn expect_same_but_face(shown: Picture, hurrying: Picture, pose: Pose) {
  nose = pose.on_rice(geometry.point(5, -23))
  for y, row in shown.rows {
    for x, color in row {
      is_on_face = (F64(x) - nose.x).abs() < 28 and (F64(y) - nose.y).abs() < 22
      expect is_on_face or is_same_paint(color, hurrying.rows[y][x])
    }
  }
}

test "a plate goes from losing to catching as it would round a loop, but bald and in tears" (
  seed: Int,
  plate: Plate,
  other: Other,
) {
  menu = Menu(seed)
  var bald = Menu { ..menu, eggs: [] }
  bald.commuters[plate].topping = :roe
  (act, at) = each((Act.losing, 11), (Act.catching((plate + other) % 4), 0))
  expect_same_but_face(
    painted(figure(menu, Strip { plate, act }, at)),
    painted(figure(bald, Strip { plate, act: :hurrying }, at)),
    acting.hurrying(menu.commuters[plate].gait, at),
  )
}
