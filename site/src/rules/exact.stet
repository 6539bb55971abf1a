// What a quilter can rely on when she asks for an exact size. These claims are about the squares
// and the borders' parts together, and go by the sizes that she's told to cut.
import ./border
import ./cutting { Piece }
import ./fabric { Slot }
import ./measure { Measure }
import ./part { Part, is_cut_to_fit }
import ./quilt { Quilt }
import ./sizing { Sizing }
import ./tiling { each_cell_has_one_square }

// Wherever she sticks a pin in a quilt of the size that she asked for, it goes through just one
// piece, and anywhere else it goes through none.
pub proof fn pieces_sew_up_exactly(
  quilt: Quilt,
  sizing: Sizing,
  pieces: List<Piece>,
  parts: List<Part>,
  x: Size,
  y: Size,
) {
  require sizing.is_exact and cutting.pieces(quilt, sizing) == some(pieces)
  require border.parts(quilt.layout.tiling, sizing) == parts

  spec tiling = quilt.layout.tiling
  spec whole = sizing.extent(tiling)
  spec middle = border.middle(tiling, sizing)
  spec unit = sizing.unit(tiling)
  claim whole == (sizing.width, sizing.length) or whole == (sizing.length, sizing.width)
  claim every part in parts { is_cut_to_fit(part, sizing) }
  claim pieces.count(
    it => is_sewn_over(it, x - middle.left, y - middle.top, unit, sizing.allowance)
  ) + parts.count(it => it.place.covers(x, y)) == Int(0 <= x < whole.0 and 0 <= y < whole.1)

  squares_fill_the_middle(quilt, sizing, pieces, x - middle.left, y - middle.top)
  prove pieces.count(
    it => is_sewn_over(it, x - middle.left, y - middle.top, unit, sizing.allowance)
  ) == Int(middle.covers(x, y))
}

// Each cell of marks lies in one cell of units, and the tiling has one square over that.
proof fn squares_fill_the_middle(
  quilt: Quilt,
  sizing: Sizing,
  pieces: List<Piece>,
  x: Int,
  y: Int,
) {
  require cutting.pieces(quilt, sizing) == some(pieces)

  spec tiling = quilt.layout.tiling
  spec unit = sizing.unit(tiling)
  claim pieces.count(it => is_sewn_over(it, x, y, unit, sizing.allowance))
    == Int(0 <= x < tiling.width * unit and 0 <= y < tiling.height * unit)

  spec column = x.floor_div(unit)
  spec row = y.floor_div(unit)
  prove every it in pieces {
    is_sewn_over(it, x, y, unit, sizing.allowance) == it.square.covers(column, row)
  } by {
    // A square covers the same columns in marks as it does in units.
    marks_match_units(x, unit, it.square.left, it.square.side)

    // It covers the same rows too.
    marks_match_units(y, unit, it.square.top, it.square.side)
  }

  // The whole rectangle has the same columns either way.
  marks_match_units(x, unit, 0, tiling.width)

  // It has the same rows too.
  marks_match_units(y, unit, 0, tiling.height)
  each_cell_has_one_square(tiling, column, row)
  counts_once(pieces, x, y, unit, sizing.allowance)
}

// A span of units covers a mark just when it covers the unit that the mark is in.
proof fn marks_match_units(mark: Int, unit: Int, from: Int, size: Int) {
  require unit >= 1
  claim (from * unit <= mark < from * unit + size * unit)
    == (from <= mark.floor_div(unit) < from + size)
}

proof fn counts_once(pieces: [Piece], x: Int, y: Int, unit: Int, allowance: Int) {
  require every i, one in pieces {
    every j, other in pieces {
      if is_sewn_over(one, x, y, unit, allowance) and is_sewn_over(other, x, y, unit, allowance) {
        i == j
      }
    }
  }

  claim pieces.count(it => is_sewn_over(it, x, y, unit, allowance))
    == Int(any it in pieces { is_sewn_over(it, x, y, unit, allowance) })

  if pieces.size > 0 {
    counts_once(pieces[..pieces.size - 1], x, y, unit, allowance)
  }
}

// Whether the piece covers this cell once its seams are taken in. The cell is counted in marks from
// the squares' corner.
spec fn is_sewn_over(piece: Piece, x: Int, y: Int, unit: Int, allowance: Int) -> Bool {
  (left, top, side) = (piece.square.left * unit, piece.square.top * unit, piece.cut - 2 * allowance)
  left <= x < left + side and top <= y < top + side
}

pub proof fn no_piece_is_too_small_or_too_wide(quilt: Quilt, sizing: Sizing, pieces: List<Piece>) {
  require sizing.is_exact and cutting.pieces(quilt, sizing) == some(pieces)
  require every measure: Measure { measure.choices(sizing.ruler).has(measure.in_sizing(sizing)) }

  spec least_cut = sizing.smallest + 2 * sizing.allowance
  claim every piece in pieces { least_cut <= piece.cut <= sizing.fabric_width }
  claim every part in border.parts(quilt.layout.tiling, sizing) {
    least_cut <= part.cut_width and least_cut <= part.cut_length <= sizing.fabric_width
  }
}

// Each square is cut the same and lies in the same place, on a quilt of the same size.
pub proof fn an_inner_border_leaves_the_squares_alone(
  quilt: Quilt,
  sizing: Sizing,
  inner_slot: Slot?,
) {
  spec tiling = quilt.layout.tiling
  spec other = Sizing { ..sizing, inner_slot }
  claim other.unit(tiling) == sizing.unit(tiling) and other.extent(tiling) == sizing.extent(tiling)
  claim cutting.pieces(quilt, other) == cutting.pieces(quilt, sizing)
  claim border.middle(tiling, other) == border.middle(tiling, sizing)
}
