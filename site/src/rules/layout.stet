// Grows a rectangle of squares from a network. Each wire is a square, and its current is the side.
import ./circuit
import ./fraction
import ./network { Network, Wire }
import ./square { Square }
import ./tiling { Tiling }

// Beyond this, hardly any layout can be measured with a ruler. It also keeps the fractions far
// inside an Int, since their denominators count a network's spanning trees.
pub const most_squares = 24

// The wires and their squares are in the same order, and each wire's current runs from its top.
pub type Layout { pub readonly network: Network, pub readonly tiling: Tiling }
  claim @network.wires.size == @tiling.squares.size
  claim @tiling.squares.size <= 24

// Returns none if the network is too large, has a wire that carries no current, or isn't flat.
pub fn grow(network: Network) -> Layout? {
  if network.wires.size > most_squares { return none }
  depths = try junction_depths(network)
  wires = network.wires.map(wire => if current(wire, depths) < 0 { wire.reversed() } else { wire })
  offsets = face_offsets(wires, depths, network.battery.right)

  var squares = List<Square>()
  for wire in wires {
    squares.push(Square {
      left: try position(offsets, wire.left),
      top: try position(depths, wire.top),
      side: try Size.of(current(wire, depths)),
    })
  }

  width = try position(offsets, network.battery.left)
  height = try position(depths, network.battery.bottom)
  Layout { network: Network { ..network, wires }, tiling: try Tiling.of(squares, width, height) }
}

// How far each junction lies below the top edge. That's its drop in voltage, scaled up just enough
// to make every drop a whole number.
fn junction_depths(network: Network) -> Map<Int, Int>? {
  voltages = try circuit.voltages(network)
  height = fraction.common_denominator(voltages.values())

  var depths = Map<Int, Int>()
  for junction, voltage in voltages { depths[junction] = height - voltage.numerator_over(height) }
  depths
}

fn current(wire: Wire, depths: Map<Int, Int>) -> Int {
  (some(top), some(bottom)) =
    (depths.get(wire.top), depths.get(wire.bottom)) else panic("every junction has a depth")
  bottom - top
}

// How far each face lies from the left edge. Crossing a wire moves along by its current, and each
// pass reaches at least one wire further.
fn face_offsets(wires: [Wire], depths: Map<Int, Int>, left_edge: Int) -> Map<Int, Int> {
  var offsets = Map<Int, Int>()
  offsets[left_edge] = 0
  for _ in 0..wires.size {
    for wire in wires {
      if offsets.has(wire.right) { continue }
      if offsets.get(wire.left) is some(left) { offsets[wire.right] = left + current(wire, depths) }
    }
  }

  offsets
}

fn position(positions: Map<Int, Int>, name: Int) -> Size? { Size.of(try positions.get(name)) }
