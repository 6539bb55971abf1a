test "squares touch along an edge, but not at a corner or across a gap" {
  middle = Square { left: 2, top: 2, side: 2 }
  expect middle.touches(Square { left: 4, top: 3, side: 5 })
  expect middle.touches(Square { left: 3, top: 1, side: 1 })
  expect not middle.touches(Square { left: 4, top: 4, side: 1 })
  expect not middle.touches(Square { left: 5, top: 2, side: 2 })
  expect not middle.touches(middle)
}
