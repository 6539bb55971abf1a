// A layout's junctions, for showing the circuit behind it.
import ./fraction { Fraction }
import ./layout { Layout }
import ./network { Wire }
import ./square { Square }

// A junction is a horizontal seam, from `left` to `right`. Its currents are in order from the left.
pub data Junction {
  depth: Int,
  left: Int,
  right: Int,
  voltage: Fraction,
  arriving: List<Size>,
  leaving: List<Size>,
}

// From the top edge down to the bottom one.
pub fn junctions(layout: Layout) -> List<Junction> {
  layout.network.junctions()
    .map(name => junction(layout, name))
    .sorted_by(it => (it.depth, it.left))
}

fn junction(layout: Layout, name: Int) -> Junction {
  above = squares_where(layout, wire => wire.bottom == name)
  below = squares_where(layout, wire => wire.top == name)
  row = if below.is_empty() { above[..] } else { below[..] }
  depth: Int = if below.is_empty() { row[0].bottom() } else { row[0].top }
  Junction {
    depth,
    left: row[0].left,
    right: row[row.size - 1].right(),
    voltage: Fraction(layout.tiling.height - depth, layout.tiling.height),
    arriving: above.map(it => it.side),
    leaving: below.map(it => it.side),
  }
}

fn squares_where(layout: Layout, is_wanted: fn(Wire) -> Bool) -> List<Square> {
  var found = List<Square>()
  for at, wire in layout.network.wires {
    if is_wanted(wire) { found.push(layout.tiling.squares[at]) }
  }

  found.sorted_by(it => it.left)
}
