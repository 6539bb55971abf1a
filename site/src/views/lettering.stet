// Finds room on a diagram for each piece's label.
import ./shapes { Band, Patch }

// These all slant, so that a line can't be taken for a seam.
const directions = [(1.0, -1.0), (-1.0, -1.0), (1.0, 1.0), (-1.0, 1.0)]

// A square's letter fills its label. A part's name is longer, so it needs a smaller font.
pub fn font_size(name: Str, label: Patch) -> F64 { label.side * font_share(name.size) }

table font_share(characters: Int) -> F64 {
  1    => 1.0
  2    => 0.75
  else => 0.65
}

// `sides` says how large each piece's label is. One that doesn't fit in its piece goes beside it,
// and keeps off the `bands`.
pub fn places(pieces: [Patch], bands: [Band], outline: Band, sides: [F64]) -> List<Patch> {
  var labels = List.filled_by(pieces.size, at => pieces[at].resized(sides[at]))
  var taken = List<Patch>(), specks = List<Patch>()
  for at, piece in pieces {
    taken.push(piece.resized(min(sides[at], piece.side)))
    if sides[at] > piece.side { specks.push(piece) }
  }

  for at, piece in pieces {
    if labels[at].side <= piece.side { continue }
    labels[at] = free_place(labels[at], outline, taken, specks, bands)
    taken.push(labels[at])
  }

  labels
}

// Of the nearest free places, this is the one furthest from the specks, which are the pieces
// that are too small for their labels. That keeps its line off them. There's always room below the
// outline.
fn free_place(
  label: Patch,
  outline: Band,
  taken: [Patch],
  specks: [Patch],
  bands: [Band],
) -> Patch {
  var distance = 1.5 * label.side
  loop {
    around = directions.map(((x, y)) => Patch {
      left: max(
        outline.left,
        min(label.left + x * distance, outline.left + outline.width - label.side),
      ),
      top: max(outline.top, label.top + y * distance),
      side: label.side,
    })

    free = around
      .filter(place => taken.all(it => place.gap_to(it) >= label.side / 3.0))
      .filter(place => not bands.any(band => band.overlaps(place)))
    if free.max_by(place => specks.sum(it => place.gap_to(it))) is some(best) { return best }
    distance += label.side / 2.0
  }
}

// The outline's height, with any labels that had to go below it.
pub fn height(outline: Band, labels: [Patch]) -> F64 {
  var needed = outline.height
  for label in labels { needed = max(needed, label.top + label.side - outline.top) }
  needed
}

// A line to each label that isn't in its piece.
pub view Leaders(pieces: [Patch], labels: [Patch]) {
  for at, label in labels key at {
    if label.side <= pieces[at].side { continue }
    (x, y) = (pieces[at].center_x(), pieces[at].center_y())
    <line
      x1={x}
      y1={y}
      x2={x.clamp(label.left, label.left + label.side)}
      y2={y.clamp(label.top, label.top + label.side)}
      stroke-width={label.side / 14.0}
    />
  }
}
