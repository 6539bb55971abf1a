import ./samples
import ./sizing { lap_quilt }

test "a quilt of 66 inches is drawn at a tenth of its size" {
  expect plan_size(samples.nine_squares().tiling, lap_quilt)
    == PlanSize { scale: 10, microns: 167_640 }
}

test "a quilt that's 170 cm with its allowances just fits at that scale, and a larger one doesn't" {
  tiling = samples.four_patch().tiling
  metric = Sizing { ..lap_quilt, ruler: :centimeters, longest: 1696, allowance: 2 }
  expect plan_size(tiling, metric) == PlanSize { scale: 10, microns: 169_600 }
  expect plan_size(tiling, Sizing { ..metric, longest: 1698 }).scale == 11
}
