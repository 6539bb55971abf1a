fn at(left: Size, top: Size, side: Size) -> Square { Square { left, top, side } }

test "squares that fill their rectangle are accepted" {
  expect Tiling.of([at(0, 0, 2), at(2, 0, 1), at(2, 1, 1)], 3, 2) is not none
}

test "a gap, an overlap, an overhang and an empty square are each refused" {
  expect Tiling.of([at(0, 0, 2), at(2, 0, 1)], 3, 2) is none
  expect Tiling.of([at(0, 0, 2), at(1, 0, 2)], 3, 2) is none
  expect Tiling.of([at(0, 0, 2), at(2, 0, 2)], 3, 2) is none
  expect Tiling.of([at(0, 0, 2), at(2, 0, 0)], 2, 2) is none
  expect Tiling.of([], 0, 0) is none
}

test "an overlap doesn't make up for a gap of the same area" {
  expect Tiling.of([at(0, 0, 2), at(2, 0, 1), at(2, 0, 1)], 3, 2) is none
}

test "two equal sides spoil all different, however far apart they're listed" {
  tiling = Tiling.of([at(2, 0, 1), at(0, 0, 2), at(2, 1, 1)], 3, 2) else panic("it's a tiling")
  expect not tiling.is_all_different()
}
