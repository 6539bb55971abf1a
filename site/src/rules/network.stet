// The hidden network behind a quilt: wires of equal resistance, and a battery.
//
// It's flat, which means that it can be drawn with no wires crossing. The wires then divide the
// plane into faces. Junctions become the quilt's horizontal seams, and faces its vertical ones.
import json { Json }

// `top` and `bottom` name the junctions that the wire joins, and `left` and `right` the faces on
// either side of it. A wire keeps its id through mutations.
pub data Wire is Json { id: Int, top: Int, bottom: Int, left: Int, right: Int }

// The battery is drawn to the right of everything else. So the quilt's right edge is on its left,
// and on its right is the outside, which wraps around to the quilt's left edge.
pub data Network is Json { battery: Wire, wires: List<Wire> }

// The same wire, described from its other end.
pub fn Wire.reversed(self) -> Wire {
  Wire { id: @id, top: @bottom, bottom: @top, left: @right, right: @left }
}

pub fn Network.with_battery(self) -> List<Wire> { @wires + [@battery] }

pub fn Network.junctions(self) -> List<Int> {
  Set.of(@with_battery().flat_map(wire => [wire.top, wire.bottom])).keys()
}

// This grows into Zbigniew Moroń's 33 by 32 rectangle of 1925. Its nine squares are the fewest that
// can all be different.
pub const founder = Network {
  battery: Wire { id: 0, top: 0, bottom: 5, left: 5, right: 0 },
  wires: [
    Wire { id: 1, top: 0, bottom: 2, left: 0, right: 2 },
    Wire { id: 2, top: 0, bottom: 1, left: 2, right: 5 },
    Wire { id: 3, top: 1, bottom: 3, left: 2, right: 4 },
    Wire { id: 4, top: 1, bottom: 4, left: 4, right: 5 },
    Wire { id: 5, top: 2, bottom: 5, left: 0, right: 1 },
    Wire { id: 6, top: 2, bottom: 3, left: 1, right: 2 },
    Wire { id: 7, top: 3, bottom: 5, left: 1, right: 3 },
    Wire { id: 8, top: 3, bottom: 4, left: 3, right: 4 },
    Wire { id: 9, top: 4, bottom: 5, left: 3, right: 5 },
  ],
}
