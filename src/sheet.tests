import ./helpers { painted }
import ./layout { Frame, Row }
import ./menu { Persona, Topping }

fn has_clean_border(canvas: Picture, board: picture.Color) -> Bool {
  ends = canvas.rows[0] + canvas.rows[canvas.height() - 1]
  ends.all(color => color == board)
    and canvas.rows.all(row => row[0] == board and row[row.size - 1] == board)
}

test "the longest seed fits on the title" {
  menu = Menu(Int.min_value()).swapped(each(0..4))
  expect has_clean_border(paint_panel(menu, :title), menu.board)
}

test "every name and topping fits on a label" {
  var menu = Menu(0)
  menu.commuters[0].persona = each(Persona.all)
  menu.commuters[1].topping = each(Topping.all)
  expect has_clean_border(paint_panel(menu, :label(2)), menu.board)
}

test "the sheet holds each panel as it was painted alone, with bare gutters between" {
  set_time_limit(120s)
  menu = Menu(7)
  var sheet = paint(menu)
  for panel in layout.all_panels() {
    area = panel.area()
    for y, row in paint_panel(menu, panel).rows {
      expect sheet.rows[area.top + y][area.left..area.left + area.width] == row
    }

    sheet.paste(Picture(area.width, area.height, palette.ink), area)
  }

  expect sheet.rows.all(row => row.all(color => color == palette.ink))
}

test "a frame's panel is that frame of the row's strip, painted on the board" (
  seed: Int,
  row: Row,
  frame: Frame,
) {
  menu = Menu(seed)
  expect paint_panel(menu, :frame(row, frame)).rows
    == painted(scene.frame(menu, strip_in(row), frame), board: menu.board).rows
}
