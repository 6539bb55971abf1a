// The parts that a border is joined from, and how one border is divided into them.
import ./fabric { Slot }
import ./rectangle { Rectangle }
import ./sizing { Sizing }

// These are in the order that they're sewn on.
pub table Edge | label: Str {
  left         | "Left"
  right        | "Right"
  top          | "Top"
  bottom       | "Bottom"
}

// An inner border goes round the squares, and the outer one goes round that. A quilt that has just
// one has the outer, so that one's names have no prefix.
pub table Ring | initial: Str | prefix: Str {
  inner        | "I"          | "inner "
  outer        | ""           | ""
}

// A border's parts are numbered from 1, from its top or its left. A part's `length` runs along its
// border, and is cut across the fabric. That and `width` are finished sizes, in marks.
pub data Part {
  ring: Ring,
  edge: Edge,
  number: Int,
  slot: Slot,
  place: Rectangle,
  width: Size,
  length: Size,
  cut_width: Size,
  cut_length: Size,
}

// Such as "L1" or "IL1". The number tells it from a square's letter.
pub fn Part.name(self) -> Text { "{@ring.initial}{@edge.label[..1]}{@number}" }

// Such as "left" or "inner left".
pub fn Part.border_name(self) -> Text { "{@ring.prefix}{@edge.name}" }

// It's cut within its own fabric's width, and once its seams are taken in, it fills its place.
pub spec fn is_cut_to_fit(part: Part, sizing: Sizing) -> Bool {
  lies = if part.edge is :left | :right {
    (part.width, part.length)
  } else {
    (part.length, part.width)
  }

  (part.place.width, part.place.height) == lies
    and part.cut_width == sizing.allowance + part.width + sizing.allowance
    and part.cut_length == sizing.allowance + part.length + sizing.allowance
    and part.cut_length <= sizing.fabric_width
    and some(part.slot) == slot_for(part.ring, sizing)
}

pub spec fn slot_for(ring: Ring, sizing: Sizing) -> Slot? {
  if ring == :inner { sizing.inner_slot } else { sizing.border_slot }
}

// Half of the longest strip isn't too small to sew. That's true of all the sizes on offer.
pub spec fn has_room_to_join(sizing: Sizing) -> Bool {
  sizing.fabric_width - 2 * sizing.allowance >= 2 * sizing.smallest
}

// Divides one border into the fewest parts that fit across the fabric.
pub fn divide(ring: Ring, edge: Edge, slot: Slot, border: Rectangle, sizing: Sizing) -> List<Part> {
  proved require some(slot) == slot_for(ring, sizing)
  claim every part in result { is_cut_to_fit(part, sizing) }
  claim every part in result {
    part.ring == ring
      and part.edge == edge
      and border.holds(part.place)
      and part.width == if edge is :left | :right { border.width } else { border.height }
  }

  claim if has_room_to_join(sizing) {
    every part in result {
      min(part.width, part.length) >= min(sizing.smallest, min(border.width, border.height))
    }
  }

  // How it's divided depends only on its length.
  spec sides = if edge is :left | :right {
    (border.width, border.height)
  } else {
    (border.height, border.width)
  }

  spec divided = shares(sides.1, sizing.fabric_width - 2 * sizing.allowance)
  claim sides.0 == 0 or result.size == divided.size
  claim every at, part in result { part.number == at + 1 and part.length == divided[at] }

  claim if border.width == 0 or border.height == 0 { result.is_empty() }
  claim every x: Int {
    every y: Int {
      result.count(it => it.place.covers(x, y)) == Int(border.covers(x, y))
    }
  }

  is_upright = edge is :left | :right
  (width, length) = if is_upright {
    (border.width, border.height)
  } else {
    (border.height, border.width)
  }

  if width == 0 { return [] }

  seams = 2 * sizing.allowance
  lengths = shares(length, sizing.fabric_width - seams)
  var made = List<Part>(), done = 0
  for at, share in lengths {
    invariant done == lengths[..at].sum()
    invariant every x: Int {
      every y: Int {
        made.count(it => it.place.covers(x, y)) == Int(
          border.covers(x, y) and done > if is_upright { y - border.top } else { x - border.left }
        )
      }
    }

    place = if is_upright {
      Rectangle { ..border, top: border.top + done, height: share }
    } else {
      Rectangle { ..border, left: border.left + done, width: share }
    }

    made.push(Part {
      ring,
      edge,
      number: at + 1,
      slot,
      place,
      width,
      length: share,
      cut_width: width + seams,
      cut_length: share + seams,
    })

    done += share
  }

  made
}

// The fewest lengths of up to `most` that make `total`, as equal as they can be, longer first.
fn shares(total: Size, most: Size) -> List<Size> {
  claim result.sum() == total
  claim every share in result { share <= most and (share == total or 2 * share >= most) }
  claim (result.size - 1) * most < total
  claim every later in 0..result.size {
    every earlier in 0..later { result[later] <= result[earlier] <= result[later] + 1 }
  }

  count = total.ceil_div(most)
  List.filled_by(count, at => total / count + Int(at < total % count))
}
