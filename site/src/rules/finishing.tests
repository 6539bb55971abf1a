import ./sizing { lap_quilt }

const metric = Sizing { ..lap_quilt, ruler: :centimeters, fabric_width: 1020 }

test "two panels span twice the fabric less a join, and not a mark more" {
  expect backing(71 * 8, 71 * 8, lap_quilt) == Widths { count: 2, each: 79 * 8 }
  expect backing(71 * 8 + 1, 71 * 8 + 1, lap_quilt).count == 3
  expect backing(1815, 1815, metric) == Widths { count: 2, each: 2015 }
  expect backing(1816, 1816, metric).count == 3
}

test "one panel has no join" {
  expect backing(32 * 8, 32 * 8, lap_quilt) == Widths { count: 1, each: 40 * 8 }
}

test "more panels are used if they take less fabric" {
  expect backing(42 * 8, 100 * 8, lap_quilt) == Widths { count: 3, each: 50 * 8 }
}

test "two panels of 90 inches win a tie with three of 60, whichever way the quilt lies" {
  (across, down) = each((52 * 8, 82 * 8), (82 * 8, 52 * 8))
  expect backing(across, down, lap_quilt) == Widths { count: 2, each: 90 * 8 }
}

test "strips that just go round are enough" {
  expect binding(70 * 8, 75 * 8, lap_quilt) == Widths { count: 8, each: 20 }
  expect binding(70 * 8, 75 * 8 + 1, lap_quilt).count == 9
  expect binding(1695, 2000, metric) == Widths { count: 8, each: 65 }
  expect binding(1696, 2000, metric).count == 9
}
