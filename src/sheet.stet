// Puts the sheet together. Each panel is painted as a picture of its own and then pasted in, which
// is why no paint can stray into a neighbor.
import ./drawing { Drawing }
import ./layout { Panel }
import ./menu { Menu }
import ./palette
import ./picture { Picture }
import ./pileup
import ./scene
import ./signs
import ./strips { strip_in }

pub fn paint(menu: Menu) -> Picture {
  var sheet = Picture(layout.sheet_width, layout.sheet_height, palette.ink)
  for panel in layout.all_panels() { sheet.paste(paint_panel(menu, panel), panel.area()) }
  sheet
}

fn paint_panel(menu: Menu, panel: Panel) -> Picture {
  area = panel.area()
  var canvas = Picture(area.width, area.height, menu.board)
  draw_panel(menu, panel).paint_on(edit canvas)
  canvas
}

fn draw_panel(menu: Menu, panel: Panel) -> Drawing {
  match panel {
    :title => signs.title(menu)
    :label(row) => signs.label(menu, strip_in(row))
    :frame(row, frame) => scene.frame(menu, strip_in(row), frame)
    :pileup => pileup.draw(menu)
  }
}
