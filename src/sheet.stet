// Puts the sheet together. Each panel is painted as a picture of its own and then pasted in, which
// is why no paint can stray into a neighbor.
import ./drawing { Drawing }
import ./layout { Panel }
import ./menu { Menu }
import ./palette
import ./picture { Picture }
import ./pileup
import ./scene
import ./signs
import ./strips { strip_in }

pub fn paint(menu: Menu) -> Picture uses nothing {
  claim result.width == 2608 and result.rows.size == 4096

  // Each panel is just as it was painted alone, so it has none of a neighbor's paint.
  claim every panel: Panel {
    if paint_panel(menu, panel) returns alone {
      result.shows(alone, panel.area().left, panel.area().top)
    }
  }

  // The gutters are bare.
  claim every y in 0..result.rows.size {
    every x in 0..result.width {
      result.rows[y][x] == palette.ink or any panel: Panel { panel.area().covers(x, y) }
    }
  }

  var sheet = Picture(layout.sheet_width, layout.sheet_height, palette.ink)
  panels = layout.all_panels()
  for done, panel in panels {
    invariant every earlier in panels[..done] {
      if paint_panel(menu, earlier) returns alone {
        sheet.shows(alone, earlier.area().left, earlier.area().top)
      }
    }

    sheet.paste(paint_panel(menu, panel), panel.area())
  }

  sheet
}

pub fn paint_panel(menu: Menu, panel: Panel) -> Picture {
  area = panel.area()
  var canvas = Picture(area.width, area.height, menu.board)
  draw_panel(menu, panel).paint_on(edit canvas)
  canvas
}

fn draw_panel(menu: Menu, panel: Panel) -> Drawing {
  claim if panel == :title { identical(result, signs.title(menu)) }
  claim if panel == :pileup { identical(result, pileup.draw(menu)) }

  // A row has the label of its own strip, and then that strip's frames in order.
  claim if panel is :label(row) { identical(result, signs.label(menu, strip_in(row))) }
  claim if panel is :frame(row, frame) {
    identical(result, scene.frame(menu, strip_in(row), frame))
  }

  match panel {
    :title => signs.title(menu)
    :label(row) => signs.label(menu, strip_in(row))
    :frame(row, frame) => scene.frame(menu, strip_in(row), frame)
    :pileup => pileup.draw(menu)
  }
}
