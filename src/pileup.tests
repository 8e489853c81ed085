import ./flight { catch_lag }
import ./helpers { expect_shows, flesh, nibs, painted, points_in }
import ./menu { Topping }
import ./picture { rgb }
import ./strips

test "the sample is made of the sheet's own frames, each flight beside its catcher" (seed: Int) {
  frames = moment(Menu(seed))
  for slot, (strip, frame) in frames {
    expect List.filled_by(layout.strip_count, row => strips.strip_in(row)).has(strip)
    if strip.act == :losing and frame >= catch_lag {
      (next, next_frame) = frames[slot + 1]
      expect next.act == :catching(strip.plate) and next_frame == frame - catch_lag
    }
  }
}

test "the heap stays inside the panel" (seed: Int) {
  area = Panel.pileup.area()
  for nib in nibs(heap(Menu(seed)).placed(point(heap_middle, acting.plate_home.y))) {
    expect (nib.center.x + nib.radius) * zoom < F64(area.width)
    expect (frame_height - nib.center.y + nib.radius) * zoom < F64(area.height)
  }
}

test "the pileup shows all of each sample frame's junction, commuter and topping" {
  menu = Menu(each(0, 7))
  drop = F64(Panel.pileup.area().height) / zoom - frame_height
  shown = painted(draw(menu).scaled(1 / zoom).placed(point(0, -drop)), 7 * frame_width)
  for slot, (strip, frame) in moment(menu) {
    var sample = Drawing {}
    if strip.act == :losing { sample.add(track.junction(track.junction_x(frame))) }
    sample.add(scene.figure(menu, strip, frame))
    sample.add(scene.airborne(menu, strip, frame))

    compared = expect_shows(shown, sample, left: slot * frame_width, width: frame_width)
    expect compared.size > 3000
  }
}

const rice_shade = rgb(0xecd2a0)

test "seven commuters on the belt and ten in the heap are in sight" (seed: Int) {
  (pileup, area) = (draw(Menu(seed)), Panel.pileup.area())
  expect pileup.coats.count(coat => coat.color == rice_shade and coat.shapes[0] is :area(_)) == 17
  for spot in points_in(pileup, rice_shade) {
    expect 0 < spot.x < F64(area.width) and 0 < spot.y < F64(area.height)
  }
}

test "everybody in the heap is wearing somebody else's topping" (seed: Int) {
  menu = Menu(seed)

  // Each commuter begins with its shadow. The first two shadows are the blast's and the barrier's.
  var figures = List<List<picture.Color>>()
  for coat in heap(menu).coats {
    if coat.color == palette.shadow { figures.push([]) }
    figures[figures.size - 1].push(coat.color)
  }

  expect figures.size == 2 + 10
  for colors in figures[2..] {
    [rider] = menu.commuters.filter(rider => colors.has(rider.glaze.mix(palette.ink, 0.5))) else {
      panic("a commuter has one plate")
    }

    worn = Topping.all.filter(topping => colors.has(flesh(topping)))
    expect worn.size == 1 and worn[0] != rider.topping
  }
}
