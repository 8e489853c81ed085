// Puts the sheet together. Each panel is painted as a picture of its own and then pasted in, which
// is why no paint can stray into a neighbor.
import ./layout { Panel }
import ./picture { Picture, rgb }

const wood = rgb(0x2a1712)
const board = rgb(0xe9c988)

pub fn paint() -> Picture {
  var sheet = Picture(layout.sheet_width, layout.sheet_height, wood)
  for panel in layout.all_panels() { sheet.paste(paint_panel(panel), panel.area()) }
  sheet
}

fn paint_panel(panel: Panel) -> Picture {
  area = panel.area()
  Picture(area.width, area.height, board)
}
