// Puts the sheet together. Each panel is painted as a picture of its own and then pasted in, which
// is why no paint can stray into a neighbor.
import ./drawing { Drawing }
import ./geometry { point }
import ./layout { Panel }
import ./lettering
import ./palette
import ./picture { Picture }

pub fn paint() -> Picture {
  var sheet = Picture(layout.sheet_width, layout.sheet_height, palette.ink)
  for panel in layout.all_panels() { sheet.paste(paint_panel(panel), panel.area()) }
  sheet
}

fn paint_panel(panel: Panel) -> Picture {
  area = panel.area()
  var canvas = Picture(area.width, area.height, palette.board)
  if panel is :title { title().paint_on(edit canvas) }
  canvas
}

fn title() -> Drawing {
  lettering.headline("WRONG FISH, WRONG RICE", 68).placed(point(1296, 60))
}
