// A rectangle on a quilt or a fabric, in marks from its top left corner.

pub data Rectangle { left: Size, top: Size, width: Size, height: Size }

// Whether it covers the cell, one mark square, whose top left corner is at (x, y).
pub spec fn Rectangle.covers(self, x: Int, y: Int) -> Bool {
  @left <= x < @left + @width and @top <= y < @top + @height
}

pub fn Rectangle.right(self) -> Int { @left + @width }

pub fn Rectangle.bottom(self) -> Int { @top + @height }

pub spec fn Rectangle.holds(self, other: Rectangle) -> Bool {
  @left <= other.left
    and other.right() <= @right()
    and @top <= other.top
    and other.bottom() <= @bottom()
}

pub spec fn are_apart(one: Rectangle, other: Rectangle) -> Bool {
  one.right() < other.left
    or other.right() < one.left
    or one.bottom() < other.top
    or other.bottom() < one.top
}
