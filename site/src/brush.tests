expect line(8, 5, 5) == [5]
expect line(8, 3, 0) == [3, 2, 1, 0]
expect line(8, 7, 28) == [7, 14, 21, 28]
expect line(8, 0, 11) == [0, 1, 10, 11]

expect mirrored(8, [0, 11]) == [0, 7, 11, 12]

test "a fill doesn't slip through a diagonal line, or round the grid's edge" {
  var picture = Picture.blank(8)
  _ = paint(edit picture, [2, 9, 16], true, none)
  expect region(picture, 0).sorted() == [0, 1, 8]
  expect region(picture, 63).size == 58
}

test "painting stops at the allowance, and putting a square back frees a change" {
  var picture = Picture.blank(8)
  allowance = Allowance { original: Picture.blank(8), changes: 2 }
  expect not paint(edit picture, [0, 1, 2], true, allowance)
  expect picture.squares[..3] == [true, true, false]
  expect paint(edit picture, [0], false, allowance)
  expect paint(edit picture, [2], true, allowance)
  expect picture.squares[..3] == [false, true, true]
}
