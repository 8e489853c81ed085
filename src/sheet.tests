import ./menu { Persona, Topping }

fn has_clean_border(canvas: Picture, board: picture.Color) -> Bool {
  ends = canvas.rows[0] + canvas.rows[canvas.height() - 1]
  ends.all(color => color == board)
    and canvas.rows.all(row => row[0] == board and row[row.size - 1] == board)
}

test "the longest seed fits on the title" {
  menu = Menu(Int.min_value())
  expect has_clean_border(paint_panel(menu, :title), menu.board)
}

test "every name and topping fits on a label" {
  var menu = Menu(0)
  menu.commuters[0].persona = each(Persona.all)
  menu.commuters[1].topping = each(Topping.all)
  expect has_clean_border(paint_panel(menu, :label(2)), menu.board)
}
