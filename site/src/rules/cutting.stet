// The cutting list: one piece of fabric for each square, with a seam allowance all around.
import ./fabric { Slot }
import ./quilt { Quilt }
import ./sizing { Sizing }
import ./square { Square, largest_first }

// `finished` is the side that shows once the piece is sewn in. It and `cut` are in marks.
pub data Piece { letter: Text, square: Square, slot: Slot, finished: Size, cut: Size }

// The pieces are in the same order as the squares. A quilt that can't be sewn has no list.
pub fn pieces(quilt: Quilt, sizing: Sizing) -> List<Piece>? {
  claim (result is not none) == sizing.can_sew(quilt.layout.tiling)
  claim if result is some(listed) {
    listed.size == quilt.slots.size and every at, piece in listed {
      piece.square == quilt.layout.tiling.squares[at]
        and piece.slot == quilt.slots[at]
        and piece.finished == piece.square.side * sizing.unit(quilt.layout.tiling)
        and piece.cut == sizing.allowance + piece.finished + sizing.allowance
    }
  }

  // Once its seams are taken in, no piece is too small for the quilter or too large for the quilt.
  spec most = if sizing.is_exact { min(sizing.width, sizing.length) } else { sizing.longest }
  claim if result is some(listed) {
    every piece in listed { sizing.smallest <= piece.cut - 2 * sizing.allowance <= most }
  }

  claim if result is some(listed) { are_lettered_by_size(listed) }

  tiling = quilt.layout.tiling
  if not sizing.can_sew(tiling) { return none }

  unit = sizing.unit(tiling)
  List.filled_by(tiling.squares.size, at => {
    square = tiling.squares[at]
    finished = square.side * unit
    cut = finished + 2 * sizing.allowance
    Piece { letter: letter(tiling.squares, at), square, slot: quilt.slots[at], finished, cut }
  })
}

// The letters start at A and skip none. No two pieces share one, and a larger piece's comes first.
spec fn are_lettered_by_size(listed: [Piece]) -> Bool {
  are_from_a = every piece in listed {
    piece.letter.size == 1 and 'A' <= piece.letter[0] < 'A' + listed.size
  }

  are_from_a and every i, one in listed {
    every j, other in listed {
      (i == j or one.letter != other.letter) and (one.cut <= other.cut or one.letter < other.letter)
    }
  }
}

// The largest square is A. A layout has too few squares to get past Z.
fn letter(squares: [Square], at: Int) -> Text {
  claim result.size == 1 and 'A' <= result[0] < 'A' + squares.size
  claim largest_first(squares)[result[0] - 'A'] == at

  rank = largest_first(squares).find(at) else panic("every square has a rank")
  "ABCDEFGHIJKLMNOPQRSTUVWXYZ"[rank..rank + 1]
}
