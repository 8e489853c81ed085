import ./flight { catch_lag }
import ./strips

test "the sample is made of the sheet's own frames, each flight beside its catcher" (seed: Int) {
  frames = moment(Menu(seed))
  for slot, (strip, frame) in frames {
    expect List.filled_by(layout.strip_count, row => strips.strip_in(row)).has(strip)
    if strip.act == :losing and frame >= catch_lag {
      (next, next_frame) = frames[slot + 1]
      expect next.act == :catching(strip.plate) and next_frame == frame - catch_lag
    }
  }
}

test "the heap stays inside the panel" (seed: Int) {
  area = Panel.pileup.area()
  for coat in heap(Menu(seed)).placed(point(heap_middle, acting.plate_home.y)).coats {
    for nib in coat.shapes.flat_map(shape => shape.nibs()) {
      expect (nib.center.x + nib.radius) * zoom < F64(area.width)
      expect (frame_height - nib.center.y + nib.radius) * zoom < F64(area.height)
    }
  }
}
