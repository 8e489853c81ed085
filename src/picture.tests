test "a PPM file has a header and then the rows, from the top" {
  var picture = Picture(2, 2, rgb(0x010203))
  picture.paste(Picture(1, 1, rgb(0xff8000)), Rect { left: 1, top: 0, width: 1, height: 1 })
  pixels: List<u8> = [1, 2, 3, 255, 128, 0, 1, 2, 3, 1, 2, 3]
  expect picture.ppm() == concat(["P6\n2 2\n255\n", pixels])
}
