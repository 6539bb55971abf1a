import ./tape { marks_in }

test "inches are written in eighths" {
  written = List.filled_by(10, marks => Ruler.inches.number(marks))
  expect written.join(" ") == "0 ⅛ ¼ ⅜ ½ ⅝ ¾ ⅞ 1 1⅛"
}

expect Ruler.inches.length(292) == "36½ in"
expect Ruler.centimeters.length(7) == "0.7 cm"
expect Ruler.centimeters.length(1200) == "120 cm"

test "fabric to buy is rounded up, and never down" {
  expect Ruler.inches.to_buy(36 * 8) == "1 yd"
  expect Ruler.inches.to_buy(36 * 8 + 1) == "1⅛ yd"
  expect Ruler.centimeters.to_buy(1000) == "1 m"
  expect Ruler.centimeters.to_buy(1001) == "1.1 m"
}

test "every length reads back as it was, and fabric to buy as a little more" {
  for marks in 0..10_000 {
    expect marks_in(Ruler.inches.length(marks)) == marks
    expect marks_in(Ruler.centimeters.length(marks)) == marks
    expect marks <= marks_in(Ruler.inches.to_buy(marks)) < marks + 36
    expect marks <= marks_in(Ruler.centimeters.to_buy(marks)) < marks + 100
  }
}
