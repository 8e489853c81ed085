expect (sheet_width, sheet_height) == (2608, 4096)

test "frames are where README.md says" (row: Row, frame: Frame) {
  expect Panel.frame(row, frame).area()
    == Rect { left: 208 + 200 * frame, top: 144 + 184 * row, width: 192, height: 176 }
}

test "every panel is listed once" (panel: Panel) {
  expect all_panels().count(listed => listed == panel) == 1
}
