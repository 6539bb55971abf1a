// Works out a network's voltages by Kirchhoff's law.
import ./equations
import ./fraction { Fraction }
import ./network { Network }

// The voltage at each junction, when the battery holds its top at 1 and its bottom at 0. Returns
// none if part of the network isn't connected to the battery.
pub fn voltages(network: Network) -> Map<Int, Fraction>? {
  junctions = network.junctions()
  solution = try equations.solve(junctions.map(it => equation_at(it, junctions, network)))

  var found = Map<Int, Fraction>()
  for at, junction in junctions { found[junction] = solution[at] }
  found
}

fn equation_at(junction: Int, junctions: [Int], network: Network) -> List<Int> {
  itself = junctions.map(other => if other == junction { 1 } else { 0 })
  if junction == network.battery.top { return itself + [1] }
  if junction == network.battery.bottom { return itself + [0] }

  // As much current leaves as arrives, so the voltage is the average of those at the wires' far
  // ends.
  far_ends = network.wires.filter(wire => wire.top == junction).map(wire => wire.bottom)
    + network.wires.filter(wire => wire.bottom == junction).map(wire => wire.top)
  List.filled_by(
    junctions.size,
    at => itself[at] * far_ends.size - far_ends.count(end => end == junctions[at]),
  ) + [0]
}
