// The inner and outer borders that bring an exact quilt out to its size.
import ./fabric { Slot }
import ./part { Edge, Part, Ring, divide, has_room_to_join, is_cut_to_fit, slot_for }
import ./rectangle { EdgeWidths, Rectangle, are_apart }
import ./ruler { Ruler }
import ./sizing { Sizing }
import ./tiling { Tiling }

// Where the squares lie. Opposite borders share the rest, and an odd mark goes right or below.
pub fn middle(tiling: Tiling, sizing: Sizing) -> Rectangle {
  spec whole = sizing.extent(tiling)
  claim result.width == tiling.width * sizing.unit(tiling)
  claim result.height == tiling.height * sizing.unit(tiling)
  claim result.left <= whole.0 - result.left - result.width <= result.left + 1
  claim result.top <= whole.1 - result.top - result.height <= result.top + 1

  (across, down) = sizing.extent(tiling)
  unit = sizing.unit(tiling)
  (width, height) = (tiling.width * unit, tiling.height * unit)
  Rectangle { left: (across - width) / 2, top: (down - height) / 2, width, height }
}

// How much of the quilt is border, in square marks.
pub fn area(tiling: Tiling, sizing: Sizing) -> Int {
  spec unit = sizing.unit(tiling)
  spec of_squares = (tiling.width * unit) * (tiling.height * unit)
  claim result == if sizing.is_exact { sizing.width * sizing.length - of_squares } else { 0 }

  (across, down) = sizing.extent(tiling)
  squares = middle(tiling, sizing)
  across * down - squares.width * squares.height
}

// There are none unless the quilt is exact, and can be sewn.
pub fn parts(tiling: Tiling, sizing: Sizing) -> List<Part> {
  claim if not sizing.is_exact or not sizing.can_sew(tiling) { result.is_empty() }
  claim every part in result { is_cut_to_fit(part, sizing) }
  claim if has_room_to_join(sizing) {
    every part in result {
      part.width >= sizing.smallest and part.length >= sizing.smallest
    }
  }

  // Each cell around the squares is in just one part, and no other cell is in any.
  spec whole = sizing.extent(tiling)
  claim if sizing.is_exact and sizing.can_sew(tiling) {
    every x: Int {
      every y: Int {
        result.count(it => it.place.covers(x, y))
          == Int(0 <= x < whole.0 and 0 <= y < whole.1 and not middle(tiling, sizing).covers(x, y))
      }
    }
  }

  // No quilt is lopsided, since each part has its like on the opposite side.
  claim is_symmetric(result)

  // With an inner border, no square can melt into the outer one, even at a corner.
  claim every part in result {
    sizing.inner_slot is none
      or part.ring == :inner
      or are_apart(part.place, middle(tiling, sizing))
  }

  claim every part in result {
    part.ring == :outer
      or part.width == inner_width(
        room_at(part.edge, middle(tiling, sizing), whole),
        room_at(opposite(part.edge), middle(tiling, sizing), whole),
        sizing,
      )
  }

  if not sizing.is_exact or not sizing.can_sew(tiling) { return [] }

  (across, down) = sizing.extent(tiling)
  quilt = Rectangle { left: 0, top: 0, width: across, height: down }
  squares = middle(tiling, sizing)
  room = squares.room_in(quilt)

  // The quilt is at least as large as one square, and no border is thinner than the smallest piece.
  prove squares.width >= sizing.smallest and squares.height >= sizing.smallest
  prove (room.left == 0 and room.right == 0) or room.left >= sizing.smallest
  prove (room.top == 0 and room.bottom == 0) or room.top >= sizing.smallest

  framed = squares.grown_by(inner_widths(room, sizing))
  inner = match sizing.inner_slot {
    some(slot) => surround(:inner, slot, squares, framed, sizing)
    none => []
  }

  inner + surround(:outer, sizing.border_slot, framed, quilt, sizing)
}

spec fn opposite(edge: Edge) -> Edge {
  match edge {
    :left => :right
    :right => :left
    :top => :bottom
    :bottom => :top
  }
}

spec fn is_symmetric(all: [Part]) -> Bool {
  every part in all {
    any other in all { mirrors(part, other) }
  }
}

// They're the same part of the same strip on opposite sides, but for one mark of width.
spec fn mirrors(one: Part, other: Part) -> Bool {
  other.edge == opposite(one.edge)
    and one.ring == other.ring
    and one.slot == other.slot
    and one.number == other.number
    and one.length == other.length
    and (one.width - other.width).abs() <= 1
}

// How far it is from `inside` to this edge of a quilt whose size is `whole`.
spec fn room_at(edge: Edge, inside: Rectangle, whole: (Size, Size)) -> Int {
  match edge {
    :left => inside.left
    :right => whole.0 - inside.right()
    :top => inside.top
    :bottom => whole.1 - inside.bottom()
  }
}

// An inch, or 2.5 cm.
pub table usual_inner_width(ruler: Ruler) -> Size {
  :inches      => 8
  :centimeters => 25
}

// Whether any side of the inner border had to be wider or narrower than that.
pub fn has_unusual_inner_width(all: [Part], ruler: Ruler) -> Bool {
  all.any(part => part.ring == :inner and part.width != usual_inner_width(ruler))
}

// How much of the room at each edge goes to the inner border.
fn inner_widths(room: EdgeWidths, sizing: Sizing) -> EdgeWidths {
  if sizing.inner_slot is none { return EdgeWidths { left: 0, right: 0, top: 0, bottom: 0 } }

  EdgeWidths {
    left: inner_width(room.left, room.right, sizing),
    right: inner_width(room.right, room.left, sizing),
    top: inner_width(room.top, room.bottom, sizing),
    bottom: inner_width(room.bottom, room.top, sizing),
  }
}

// How much of a border that's `room` wide goes to the inner one. Neither strip may finish under the
// smallest piece, so it widens to that, and takes all of a border that has no room for both. So
// that the two sides match, it also takes all if the border that's `facing` this one has none.
fn inner_width(room: Size, facing: Size, sizing: Sizing) -> Size {
  spec inch = if sizing.ruler == :inches { 8 } else { 25 }
  claim result <= room and (result == 0) == (room == 0)
  claim if room >= sizing.smallest { can_split(room, result, sizing) }
  claim if can_split(room, inch, sizing) {
    result == if facing - inch >= sizing.smallest { inch } else { room }
  }

  wanted = max(usual_inner_width(sizing.ruler), sizing.smallest)
  if min(room, facing) - wanted >= sizing.smallest { wanted } else { room }
}

// Whether an inner border of this width, and any outer one that it leaves, can both be sewn.
spec fn can_split(room: Int, inner: Int, sizing: Sizing) -> Bool {
  inner >= sizing.smallest and (room == inner or room - inner >= sizing.smallest)
}

// The four borders that bring `inside` out to `outside`. The top and the bottom take the corners.
fn surround(
  ring: Ring,
  slot: Slot,
  inside: Rectangle,
  outside: Rectangle,
  sizing: Sizing,
) -> List<Part> {
  proved require some(slot) == slot_for(ring, sizing) and outside.holds(inside)
  proved require are_alike(inside.left - outside.left, outside.right() - inside.right())
  proved require are_alike(inside.top - outside.top, outside.bottom() - inside.bottom())
  claim is_symmetric(result)
  claim every x: Int {
    every y: Int {
      result.count(it => it.place.covers(x, y))
        == Int(outside.covers(x, y) and not inside.covers(x, y))
    }
  }

  room = inside.room_in(outside)
  left = Rectangle { ..inside, left: outside.left, width: room.left }
  right = Rectangle { ..inside, left: inside.right(), width: room.right }
  top = Rectangle { ..outside, height: room.top }
  bottom = Rectangle { ..outside, top: inside.bottom(), height: room.bottom }

  divide(ring, :left, slot, left, sizing)
    + divide(ring, :right, slot, right, sizing)
    + divide(ring, :top, slot, top, sizing)
    + divide(ring, :bottom, slot, bottom, sizing)
}

// Two widths differ by a mark at most, and neither is there without the other.
spec fn are_alike(one: Int, other: Int) -> Bool {
  (one - other).abs() <= 1 and (one == 0) == (other == 0)
}
