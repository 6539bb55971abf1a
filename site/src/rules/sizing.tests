import ./samples

test "the quilt is as large as fits, with every side on a mark of the ruler" {
  tiling = samples.nine_squares().tiling
  expect lap_quilt.finished_size(tiling) == "66 × 64 in"
  expect Sizing { ..lap_quilt, longest: 527 }.finished_size(tiling) == "61⅞ × 60 in"
}

test "a piece of just the smallest size can be sewn" {
  tiling = samples.nine_squares().tiling
  expect Sizing { ..lap_quilt, smallest: 16 }.can_sew(tiling)
  expect not Sizing { ..lap_quilt, smallest: 17 }.can_sew(tiling)
}

test "a layout can be sewn from the length that it needs, and not before" (sizing: Sizing) {
  tiling = each(samples.nine_squares(), samples.three_squares()).tiling
  expect sizing.can_sew(tiling) == (sizing.longest >= sizing.length_needed(tiling))
}
