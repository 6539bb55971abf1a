// A rectangle on a quilt or a fabric, in marks from its top left corner.

pub data Rectangle { left: Size, top: Size, width: Size, height: Size }

// A width along each of a rectangle's four edges.
pub data EdgeWidths { left: Size, right: Size, top: Size, bottom: Size }

// Whether the rectangle covers the cell, one mark square, whose top left corner is at (x, y).
pub spec fn Rectangle.covers(self, x: Int, y: Int) -> Bool {
  @left <= x < @left + @width and @top <= y < @top + @height
}

pub fn Rectangle.right(self) -> Int { @left + @width }

pub fn Rectangle.bottom(self) -> Int { @top + @height }

// How far each of its edges is from that of a rectangle that holds it.
pub fn Rectangle.room_in(self, outside: Rectangle) -> EdgeWidths {
  EdgeWidths {
    left: @left - outside.left,
    right: outside.right() - @right(),
    top: @top - outside.top,
    bottom: outside.bottom() - @bottom(),
  }
}

pub fn Rectangle.grown_by(self, added: EdgeWidths) -> Rectangle {
  Rectangle {
    left: @left - added.left,
    top: @top - added.top,
    width: added.left + @width + added.right,
    height: added.top + @height + added.bottom,
  }
}

pub spec fn Rectangle.holds(self, other: Rectangle) -> Bool {
  @left <= other.left
    and other.right() <= @right()
    and @top <= other.top
    and other.bottom() <= @bottom()
}

// They don't even touch at a corner.
pub spec fn are_apart(one: Rectangle, other: Rectangle) -> Bool {
  one.right() < other.left
    or other.right() < one.left
    or one.bottom() < other.top
    or other.bottom() < one.top
}
