// Lays each fabric's pieces out on a bolt, to find how much of it to buy.
import ./cutting { Piece }
import ./fabric { Slot }
import ./part { Part }
import ./square { Square }

// A length of one fabric, and the place on it of each piece. `left` runs across the bolt, and `top`
// along it. The squares take the first `squares_length` of it, and any borders take the rest.
pub type Yardage {
  pub readonly slot: Slot,
  pub readonly width: Size,
  pub readonly length: Size,
  pub readonly squares_length: Size,
  pub readonly cuts: List<Cut>,
  pub readonly strips: List<Strip>,
}
  // There's enough fabric: every piece lies on it at its full size, clear of all the others.
  claim every cut in @cuts {
    cut.place.side == cut.piece.cut
      and cut.place.right() <= @width
      and cut.place.bottom() <= @squares_length
  }
  claim every later in 0..@cuts.size {
    every earlier in 0..later { not @cuts[earlier].place.overlaps(@cuts[later].place) }
  }
  // The squares' length stops where one does, and is no more than they would take end to end.
  claim @squares_length == 0
    or any cut in @cuts { cut.place.top + cut.piece.cut == @squares_length }
  claim @squares_length <= @cuts.sum(cut => cut.piece.cut)
  // Each part has a strip to itself after the squares, and the strips leave no cloth between them.
  claim every strip in @strips {
    @squares_length <= strip.top and strip.top + strip.part.cut_width <= @length
  }
  claim every later in 0..@strips.size {
    every earlier in 0..later {
      @strips[earlier].top + @strips[earlier].part.cut_width <= @strips[later].top
    }
  }
  claim @squares_length <= @length
  claim @length == @squares_length + @strips.sum(strip => strip.part.cut_width)

pub data Cut { piece: Piece, place: Square }
pub data Strip { part: Part, top: Size }

// One for each fabric that's used. `bolt` is how wide the fabrics are.
pub fn yardages(pieces: [Piece], parts: [Part], bolt: Size) -> List<Yardage> {
  claim every piece in pieces {
    any needed in result { needed.slot == piece.slot }
  }

  claim every needed in result {
    is_permutation(needed.cuts.map(it => it.piece), pieces.filter(it => it.slot == needed.slot))
  }

  claim every part in parts {
    any needed in result { needed.slot == part.slot }
  }

  claim every needed in result {
    needed.strips.map(it => it.part) == parts.filter(it => it.slot == needed.slot)
  }

  // Nobody buys a fabric twice, or one that the quilt doesn't use.
  claim every later in 0..result.size {
    every earlier in 0..later { result[earlier].slot < result[later].slot }
  }

  claim every needed in result {
    pieces.any(it => it.slot == needed.slot) or parts.any(it => it.slot == needed.slot)
  }

  claim every needed in result { suits_the_bolt(needed, bolt) and uses_its_width(needed) }

  List
    .filled_by(fabric.count, slot => lay_out(pieces, parts, slot, bolt))
    .filter(it => not it.cuts.is_empty() or not it.strips.is_empty())
}

// The width is that of the quilter's fabric, unless a piece is wider.
spec fn suits_the_bolt(needed: Yardage, bolt: Size) -> Bool {
  needed.width == bolt
    or any cut in needed.cuts { cut.piece.cut > bolt and cut.piece.cut == needed.width }
}

// A piece only goes further along the bolt than an earlier one if there's no room beside that one.
spec fn uses_its_width(needed: Yardage) -> Bool {
  every at, cut in needed.cuts {
    every earlier in needed.cuts[..at] {
      cut.place.top <= earlier.place.top
        or not has_room_beside(needed, earlier.place, cut.piece.cut)
    }
  }
}

spec fn has_room_beside(needed: Yardage, place: Square, side: Size) -> Bool {
  place.right() + side <= needed.width and every cut in needed.cuts {
    not cut.place.overlaps(Square { left: place.right(), top: place.top, side })
  }
}

fn lay_out(pieces: [Piece], parts: [Part], slot: Slot, bolt: Size) -> Yardage {
  claim result.slot == slot and suits_the_bolt(result, bolt) and uses_its_width(result)
  claim is_permutation(result.cuts.map(it => it.piece), pieces.filter(it => it.slot == slot))
  claim result.strips.map(it => it.part) == parts.filter(it => it.slot == slot)

  largest_first = pieces.filter(it => it.slot == slot).sorted_by(it => -it.cut)
  var yardage = Yardage { slot, width: bolt, length: 0, squares_length: 0, cuts: [], strips: [] }
  for at, piece in largest_first {
    invariant yardage.cuts.map(it => it.piece) == largest_first[..at]

    yardage.add(piece)
  }

  for part in parts.filter(it => it.slot == slot) { yardage.add_strip(part) }

  yardage
}

// A piece that's too large for the bolt calls for a wider one.
fn Yardage.add(edit self, piece: Piece) {
  require @strips.is_empty()

  @width = max(@width, piece.cut)
  place = @find_room(piece.cut)
  @length = max(@length, place.bottom())
  @squares_length = @length
  @cuts.push(Cut { piece, place })
}

fn Yardage.add_strip(edit self, part: Part) {
  @strips.push(Strip { part, top: @length })
  @length += part.cut_width
}

// The free place that's nearest the start of the bolt, of those against another piece.
fn Yardage.find_room(self, side: Size) -> Square {
  claim result.side == side and every cut in @cuts { not cut.place.overlaps(result) }
  claim result.left == 0 or result.right() <= @width
  claim every cut in @cuts {
    result.top <= cut.place.top or not has_room_beside(self, cut.place, side)
  }

  for (top, left) in @corners().sorted() {
    place = Square { left, top, side }
    if place.right() <= @width and not @cuts.any(cut => cut.place.overlaps(place)) { return place }
  }

  Square { left: 0, top: @length, side }
}

// The top right and bottom left corners of the pieces so far, each as its top and its left.
fn Yardage.corners(self) -> List<(Int, Int)> {
  @cuts.flat_map(cut => [(cut.place.top, cut.place.right()), (cut.place.bottom(), cut.place.left)])
}
