test "a picture of one row, with a doubtful line and a lost one" {
  frame = Frame { row: 0, position: 0, opening: :missed, closing: none, line: [7] }
  file = side_by_side([frame], [none], 1)
  expect file.starts_with("BM") and file.le32(2) == 158 and file.size == 158
  expect file.le32(18) == 34 and file.le32(22) == 1

  pixels = file[header_size..]
  expect pixels[45..54] == [30, 190, 255, 7, 7, 7, 50, 40, 210]
  expect pixels[99..] == [0, 0, 0, 0, 0]
}
