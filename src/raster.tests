import math { pi }

// Paints in white on black, and returns how bright each pixel is.
fn brightness(size: Size, shapes: [Shape], opacity: F64 = 1) -> List<List<Int>> {
  var canvas = Picture(size, size, picture.rgb(0))
  paint(edit canvas, shapes, picture.rgb(0xffffff), opacity)
  canvas.rows.map(row => row.map(color => Int(color.red)))
}

fn painted_area(size: Size, shapes: [Shape]) -> F64 {
  F64(brightness(size, shapes).sum(row => row.sum())) / 255
}

fn box(left: F64, top: F64, right: F64, bottom: F64) -> List<Point> {
  [point(left, top), point(right, top), point(right, bottom), point(left, bottom)]
}

test "a pixel that's half covered gets half the paint" {
  expect brightness(3, [:area(box(0.5, 1, 2, 2.5))]) == [[0, 0, 0], [128, 255, 0], [64, 128, 0]]
}

test "a coat is no darker where its shapes overlap" {
  shapes: List<Shape> = [:area(box(0, 0, 2, 1)), :area(box(0, 0, 1, 2))]
  expect brightness(2, shapes, opacity: 0.2) == [[51, 51], [51, 0]]
}

test "a polygon that goes around twice has no hole" {
  expect painted_area(9, [:area(box(1, 1, 8, 8) + box(1, 1, 8, 8))]) == 49
}

test "a stroke covers a band with round ends" {
  nibs = [point(10, 10), point(40, 50)].map(center => Nib { center, radius: 5 })
  expect (painted_area(60, [:stroke(nibs)]) - (50 * 10 + pi * 25)).abs() < 2
}

test "what falls outside the picture is cut off" (left: i8, top: i8, width: u8, height: u8) {
  (right, bottom) = (Int(left) + width, Int(top) + height)
  inside = (right.clamp(0, 8) - Int(left).clamp(0, 8)) * (bottom.clamp(0, 8) - Int(top).clamp(0, 8))
  expect painted_area(8, [:area(box(F64(left), F64(top), F64(right), F64(bottom)))]) == F64(inside)
}

expect painted_area(4, []) == 0
