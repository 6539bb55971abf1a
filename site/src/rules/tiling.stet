// A rectangle that's filled with squares. Every layout that the page shows is one of these.
import ./square { Square }

pub type Tiling {
  pub readonly width: Size,
  pub readonly height: Size,
  pub readonly squares: List<Square>,
}
  claim fills(@squares, @width, @height)

// The squares lie inside the rectangle, no two overlap, and they leave no cell uncovered.
spec fn fills(squares: [Square], width: Size, height: Size) -> Bool {
  are_inside = every square in squares {
    square.side >= 1 and square.left + square.side <= width and square.top + square.side <= height
  }

  are_apart = every later in 0..squares.size {
    every earlier in 0..later { not squares[earlier].overlaps(squares[later]) }
  }

  width >= 1 and height >= 1 and are_inside and are_apart and has_no_gap(squares, width, height)
}

spec fn has_no_gap(squares: [Square], width: Size, height: Size) -> Bool {
  every x in 0..width {
    every y in 0..height { is_covered(squares, x, y) }
  }
}

// This is the only way to make a Tiling, so whatever proposes the squares needn't be trusted.
pub fn Tiling.of(squares: [Square], width: Size, height: Size) -> Tiling? {
  claim (result is not none) == fills(squares, width, height)
  claim if result is some(made) {
    made.squares == squares and made.width == width and made.height == height
  }

  if width == 0 or height == 0 { return none }
  are_inside = squares.all(it => it.side >= 1 and it.right() <= width and it.bottom() <= height)
  if not are_inside or has_overlap(squares) or has_gap(squares, width, height) { return none }
  Tiling { width, height, squares }
}

pub fn Tiling.smallest_side(self) -> Size {
  @squares.map(it => it.side).min() else panic("a tiling has at least one square")
}

pub fn Tiling.largest_side(self) -> Size {
  claim every square in @squares { square.side <= result }
  claim any square in @squares { square.side == result }

  @squares.map(it => it.side).max() else panic("a tiling has at least one square")
}

pub fn Tiling.is_all_different(self) -> Bool {
  claim result == every i, one in @squares {
    every j, other in @squares { i == j or one.side != other.side }
  }

  for at, square in @squares {
    if @squares[..at].any(earlier => earlier.side == square.side) { return false }
  }

  true
}

// The rule as a quilter would check it: wherever you stick a pin, it goes through just one square.
pub proof fn each_cell_has_one_square(tiling: Tiling, x: Int, y: Int) {
  claim is_covered(tiling.squares, x, y) == (0 <= x < tiling.width and 0 <= y < tiling.height)
  claim every i, one in tiling.squares {
    every j, other in tiling.squares {
      if one.covers(x, y) and other.covers(x, y) { i == j }
    }
  }
}

fn has_overlap(squares: [Square]) -> Bool {
  for at, square in squares {
    if squares[..at].any(earlier => earlier.overlaps(square)) { return true }
  }

  false
}

fn is_covered(squares: [Square], x: Int, y: Int) -> Bool { squares.any(it => it.covers(x, y)) }

// A rectangle can have millions of cells, but few need a look. Any gap has a top left corner, and
// that lies against the rectangle's edges or those of other squares.
fn has_gap(squares: [Square], width: Size, height: Size) -> Bool {
  claim result == not has_no_gap(squares, width, height)

  has_gap_in_column(squares, 0, width, height)
    or squares.any(it => has_gap_in_column(squares, it.right(), width, height))
}

fn has_gap_in_column(squares: [Square], x: Int, width: Size, height: Size) -> Bool {
  claim result == (x < width and any y in 0..height { not is_covered(squares, x, y) })

  if x >= width or height == 0 { return false }
  not is_covered(squares, x, 0)
    or squares.any(it => it.bottom() < height and not is_covered(squares, x, it.bottom()))
}
