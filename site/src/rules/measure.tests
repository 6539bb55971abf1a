import ./sizing { lap_quilt }

test "a lap quilt goes to centimeters and back" {
  metric = converted(lap_quilt, :centimeters)
  expect metric == Sizing { ruler: :centimeters, longest: 1700, smallest: 25, allowance: 6 }
  expect converted(metric, :inches) == lap_quilt
}

expect Measure.allowance.choices(:inches) == [1, 2, 3, 4, 5]
expect Measure.longest.choices(:inches).last() == 108 * 8
