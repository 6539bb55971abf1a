// The straight seams of a quilt, each as long as it can be sewn in one go.
import ./cutting { Piece }
import ./square { Square }

pub type Direction = across | down

// A seam that runs across lies at the depth `line`, and goes from `from` on the left to `to`. Its
// `before` pieces are above it. For one that runs down, they're to its left, and every piece's
// square has its `left` and `top` swapped.
pub data Seam {
  direction: Direction,
  line: Int,
  from: Int,
  to: Int,
  before: List<Piece>,
  after: List<Piece>,
}

// Where four corners meet, the seam across is kept whole, and the one down is cut in two.
pub fn seams(pieces: [Piece]) -> List<Seam> {
  flipped = pieces.map(it => Piece {
    ..it,
    square: Square { ..it.square, left: it.square.top, top: it.square.left },
  })

  joined(shortest_seams(pieces, :across)) + shortest_seams(flipped, :down)
}

// Whether this seam meets the other in a T, at its own point `end`.
pub fn Seam.runs_into(self, other: Seam, end: Int) -> Bool {
  @direction != other.direction and end == other.line and other.from < @line < other.to
}

// The two pieces that face each other at one of the seam's ends.
pub fn Seam.pieces_at(self, end: Int) -> (Piece, Piece) {
  if end == @from { return (@before[0], @after[0]) }
  (@before[@before.size - 1], @after[@after.size - 1])
}

// The seams that run across these pieces. Each starts and stops where both its sides have a corner.
fn shortest_seams(pieces: [Piece], direction: Direction) -> List<Seam> {
  ordered = pieces.sorted_by(it => it.square.left)
  var found = List<Seam>()
  for line in Set.of(pieces.map(it => it.square.top)) {
    above = ordered.filter(it => it.square.bottom() == line)
    below = ordered.filter(it => it.square.top == line)
    starts = above.map(it => it.square.left).filter(x => below.any(it => it.square.left == x))
    stops = above.map(it => it.square.right()).filter(x => below.any(it => it.square.right() == x))
    for at, from in starts {
      to = stops[at]
      before = above.filter(it => from <= it.square.left < to)
      after = below.filter(it => from <= it.square.left < to)
      found.push(Seam { direction, line, from, to, before, after })
    }
  }

  found
}

fn joined(parts: [Seam]) -> List<Seam> {
  var whole = List<Seam>()
  for part in parts {
    if edit whole.last() is some(last) and last.line == part.line and last.to == part.from {
      last.to = part.to
      last.before += part.before
      last.after += part.after
    } else {
      whole.push(part)
    }
  }

  whole
}
