// The borders that bring an exact quilt out to its size, and the parts that they're joined from.
import ./fabric { Slot }
import ./sizing { Sizing }
import ./tiling { Tiling }

// These are in the order that they're sewn on.
pub table Edge | label: Str {
  left         | "Left"
  right        | "Right"
  top          | "Top"
  bottom       | "Bottom"
}

// A rectangle on the finished quilt, in marks from its top left corner.
pub data Area { left: Size, top: Size, width: Size, height: Size }

// A border's parts are numbered from 1, from its top or its left. A part's `length` runs along its
// border, and is cut across the fabric. That and `width` are finished sizes, in marks.
pub data Part {
  edge: Edge,
  number: Int,
  slot: Slot,
  place: Area,
  width: Size,
  length: Size,
  cut_width: Size,
  cut_length: Size,
}

// Such as "L1". The number tells it from a square's letter.
pub fn Part.name(self) -> Text { "{@edge.label[..1]}{@number}" }

// Where the squares lie. Opposite borders share the rest, and an odd mark goes right or below.
pub fn middle(tiling: Tiling, sizing: Sizing) -> Area {
  (across, down) = sizing.extent(tiling)
  scale = sizing.scale(tiling)
  (width, height) = (tiling.width * scale, tiling.height * scale)
  Area { left: (across - width) / 2, top: (down - height) / 2, width, height }
}

// How much of the quilt is border, in square marks.
pub fn area(tiling: Tiling, sizing: Sizing) -> Int {
  spec unit = sizing.scale(tiling)
  spec of_squares = (tiling.width * unit) * (tiling.height * unit)
  claim result == if sizing.is_exact { sizing.width * sizing.length - of_squares } else { 0 }

  (across, down) = sizing.extent(tiling)
  squares = middle(tiling, sizing)
  across * down - squares.width * squares.height
}

// There are none unless the quilt is exact, and can be sewn.
pub fn parts(tiling: Tiling, sizing: Sizing) -> List<Part> {
  if not sizing.is_exact or not sizing.can_sew(tiling) { return [] }

  (across, down) = sizing.extent(tiling)
  Area { left, top, width, height } = middle(tiling, sizing)
  (right, bottom) = (left + width, top + height)
  divide(:left, Area { left: 0, top, width: left, height }, sizing)
    + divide(:right, Area { left: right, top, width: across - right, height }, sizing)
    + divide(:top, Area { left: 0, top: 0, width: across, height: top }, sizing)
    + divide(:bottom, Area { left: 0, top: bottom, width: across, height: down - bottom }, sizing)
}

// Divides one border into the fewest parts that fit across the fabric.
fn divide(edge: Edge, whole: Area, sizing: Sizing) -> List<Part> {
  is_upright = edge is :left | :right
  (width, length) = if is_upright {
    (whole.width, whole.height)
  } else {
    (whole.height, whole.width)
  }

  if width == 0 { return [] }

  seams = 2 * sizing.allowance
  var made = List<Part>(), done = 0
  for at, share in shares(length, sizing.fabric_width - seams) {
    place = if is_upright {
      Area { ..whole, top: whole.top + done, height: share }
    } else {
      Area { ..whole, left: whole.left + done, width: share }
    }

    made.push(Part {
      edge,
      number: at + 1,
      slot: sizing.border_slot,
      place,
      width,
      length: share,
      cut_width: width + seams,
      cut_length: share + seams,
    })

    done += share
  }

  made
}

// The fewest lengths of up to `most` that make `total`, as equal as they can be, longer first.
fn shares(total: Size, most: Size) -> List<Size> {
  count = total.ceil_div(most)
  List.filled_by(count, at => total / count + Int(at < total % count))
}
