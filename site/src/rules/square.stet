// A square on a grid of whole numbers, with x running right and y running down.

pub data Square { left: Size, top: Size, side: Size }

pub fn Square.right(self) -> Int { @left + @side }

pub fn Square.bottom(self) -> Int { @top + @side }

// Whether the square covers the grid cell whose top left corner is at (x, y).
pub fn Square.covers(self, x: Int, y: Int) -> Bool {
  @left <= x < @right() and @top <= y < @bottom()
}

pub fn Square.overlaps(self, other: Square) -> Bool {
  @shares_columns(other) and @shares_rows(other)
}

// Whether the two lie along each other's edge. Meeting at a corner doesn't count.
pub fn Square.touches(self, other: Square) -> Bool {
  is_beside = @right() == other.left or other.right() == @left
  is_stacked = @bottom() == other.top or other.bottom() == @top
  (is_beside and @shares_rows(other)) or (is_stacked and @shares_columns(other))
}

// The squares' positions in the list, from the largest down. Equal ones go in reading order.
pub fn largest_first(squares: [Square]) -> List<Int> {
  claim is_permutation(result, range_list(0, squares.size))
  claim every later in 0..result.size {
    every earlier in 0..later { squares[result[earlier]].side >= squares[result[later]].side }
  }

  List
    .filled_by(squares.size, at => at)
    .sorted_by(at => (-squares[at].side, squares[at].top, squares[at].left))
}

fn Square.shares_columns(self, other: Square) -> Bool {
  @left < other.right() and other.left < @right()
}

fn Square.shares_rows(self, other: Square) -> Bool {
  @top < other.bottom() and other.top < @bottom()
}
