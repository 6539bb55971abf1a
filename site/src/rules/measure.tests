import ./sizing { lap_quilt }

test "a lap quilt goes to centimeters and back" {
  metric = converted(lap_quilt, :centimeters)
  expect metric == Sizing {
    ruler: :centimeters,
    is_exact: false,
    longest: 1700,
    width: 1800,
    length: 2300,
    border_slot: 1,
    smallest: 25,
    allowance: 6,
    fabric_width: 1020,
  }

  expect converted(metric, :inches) == lap_quilt
}

expect Measure.allowance.choices(:inches) == [1, 2, 3, 4, 5]
expect Measure.allowance.choices(:centimeters) == [3, 4, 5, 6, 7, 8, 9, 10, 11, 12, 13, 14, 15]
expect Measure.longest.choices(:inches).last() == 108 * 8
expect Ruler.all.all(it => Measure.width.choices(it) == Measure.longest.choices(it))
expect Ruler.all.all(it => Measure.length.choices(it) == Measure.longest.choices(it))

fn microns(marks: Int, ruler: Ruler) -> Int {
  if ruler == :inches { marks * 25_400 / 8 } else { marks * 1000 }
}

test "every choice on one ruler goes to the nearest choice on the other" {
  (from, to) = each((Ruler.inches, Ruler.centimeters), (Ruler.centimeters, Ruler.inches))
  for measure in Measure.all {
    for marks in measure.choices(from) {
      var chosen = converted(lap_quilt, from)
      measure.set(edit chosen, marks)
      moved = measure.in_sizing(converted(chosen, to))
      error = (microns(moved, to) - microns(marks, from)).abs()
      expect measure.choices(to).has(moved)
      expect measure.choices(to).all(it => (microns(it, to) - microns(marks, from)).abs() >= error)
      expect converted(chosen, from) == chosen
    }
  }
}
