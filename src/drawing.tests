const white = picture.rgb(0xffffff)

test "a shadow falls down and to the right, behind what casts it" {
  var drawing = Drawing {}, canvas = Picture(20, 20, white)
  drawing.dot(point(8, 8), 4, palette.vermilion)
  drawing.shadowed().paint_on(edit canvas)
  expect canvas.rows[9][9] == palette.vermilion
  expect canvas.rows[13][13] == white.mix(palette.shadow, shadow_opacity)
  expect canvas.rows[3][3] == white
}

test "a drawing is turned clockwise, and then moved" {
  var drawing = Drawing {}, canvas = Picture(20, 20, white)
  drawing.dot(point(4, 0), 1, palette.ink)
  drawing.scaled(2).placed(point(5, 5), 90).paint_on(edit canvas)
  expect canvas.rows[13][5] == palette.ink
}
