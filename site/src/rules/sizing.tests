import ./samples { exactly }

test "the quilt is as large as fits, with every side on a mark of the ruler" {
  tiling = samples.nine_squares().tiling
  expect lap_quilt.finished_size(tiling) == "66 × 64 in"
  expect Sizing { ..lap_quilt, longest: 527 }.finished_size(tiling) == "61⅞ × 60 in"
}

test "a piece of just the smallest size can be sewn" {
  tiling = samples.nine_squares().tiling
  expect Sizing { ..lap_quilt, smallest: 16 }.can_sew(tiling)
  expect not Sizing { ..lap_quilt, smallest: 17 }.can_sew(tiling)
}

test "a layout can be sewn from the length that it needs, and not before" (drawn: Sizing) {
  sizing = Sizing { ..drawn, is_exact: false }
  tiling = each(samples.nine_squares(), samples.three_squares()).tiling
  expect sizing.can_sew(tiling) == (sizing.longest >= sizing.length_needed(tiling))
}

fn first_unit(sizing: Sizing) -> Text {
  sizing.ruler.length(sizing.unit(samples.nine_squares().tiling))
}

test "an exact quilt's unit leaves no room, or enough for two borders" {
  expect first_unit(exactly(70, 90)) == "2⅛ in"
  expect first_unit(exactly(64, 66)) == "2 in"
  expect first_unit(exactly(66, 66)) == "2 in"
  expect first_unit(Sizing { ..exactly(66, 66), smallest: 10 }) == "1⅞ in"
}

test "the fabric's width holds an exact quilt's unit down, allowances and all" {
  expect first_unit(exactly(90, 100)) == "2⅛ in"
  expect first_unit(Sizing { ..exactly(90, 100), fabric_width: 108 * 8 }) == "2¾ in"
  expect first_unit(Sizing { ..exactly(108, 108), fabric_width: 54 * 8 }) == "2⅞ in"
}

test "an exact quilt can't be sewn if its unit makes a square too small, or it has none" {
  coarse = Sizing { ..exactly(90, 100), smallest: 20 }
  expect not coarse.can_sew(samples.nine_squares().tiling)
  expect first_unit(Sizing { ..coarse, fabric_width: 54 * 8 }) == "2⅝ in"
  expect exactly(108, 108).unit(samples.metric_only().tiling) == 0
  expect not exactly(108, 108).can_sew(samples.metric_only().tiling)
}

test "the greater measure runs along the layout's longer side, or down if it's square" {
  sizing = each(exactly(70, 90), exactly(90, 70))
  expect sizing.finished_size(samples.nine_squares().tiling) == "90 × 70 in"
  expect sizing.finished_size(samples.twenty_four_squares().tiling) == "70 × 90 in"
  expect sizing.finished_size(samples.four_patch().tiling) == "70 × 90 in"
}
