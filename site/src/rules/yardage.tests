import ./border
import ./samples

fn piece(slot: Slot, cut: Size) -> Piece {
  Piece { letter: "A", square: Square { left: 0, top: 0, side: 1 }, slot, finished: 1, cut }
}

fn measured(pieces: [Piece], bolt: Size = 320) -> List<(Int, Int, Int)> {
  yardages(pieces, [], bolt).map(it => (it.slot, it.width, it.length))
}

test "small pieces go in the space beside a large one" {
  expect measured([piece(0, 100), piece(0, 220), piece(0, 100)]) == [(0, 320, 220)]
}

test "a piece that just misses fitting beside another goes after it" {
  expect measured([piece(0, 220), piece(0, 101)]) == [(0, 320, 321)]
}

test "each fabric that's used has its own length, and a huge piece needs a wide bolt" {
  expect measured([piece(5, 400), piece(2, 30)]) == [(2, 320, 30), (5, 400, 400)]
}

test "a metric bolt holds 102 cm across, and not a millimeter more" {
  expect measured([piece(0, 620), piece(0, 400)], bolt: 1020) == [(0, 1020, 620)]
  expect measured([piece(0, 620), piece(0, 401)], bolt: 1020) == [(0, 1020, 1021)]
  expect measured([piece(0, 1021)], bolt: 1020) == [(0, 1021, 1021)]
}

test "borders are added to their fabric, which is bought even if no square has it" {
  four_strips = border.parts(samples.nine_squares().tiling, samples.exactly(66, 66))
  expect yardages([piece(1, 30)], four_strips, 320).map(it => (it.slot, it.length)) == [(1, 78)]
  expect yardages([piece(0, 30)], four_strips, 320).map(it => (it.slot, it.length))
    == [(0, 30), (1, 48)]
}
