import ./design { first_quilt }
import ./samples
import ./sizing { lap_quilt }

test "each piece is lettered by size, and has an allowance on both sides" {
  listed = pieces(first_quilt, Sizing { ..lap_quilt, allowance: 3 }) else []
  expect listed.map(it => it.letter).join("") == "ABGFCHDIE"
  expect listed.map(it => it.cut) == [294, 246, 118, 134, 230, 70, 166, 22, 150]
}

test "equal squares get different letters" {
  listed = pieces(Quilt(samples.four_patch()), lap_quilt) else []
  expect listed.map(it => it.letter).join("") == "ABCD"
}

test "the largest quilt is lettered from A to X, with equal squares in reading order" {
  listed = pieces(Quilt(samples.twenty_four_squares()), lap_quilt) else []
  ordered = listed.sorted_by(it => (-it.cut, it.square.top, it.square.left))
  expect ordered.map(it => it.letter).join("") == "ABCDEFGHIJKLMNOPQRSTUVWX"
}

expect pieces(first_quilt, Sizing { ..lap_quilt, smallest: 17 }) is none
