import ./circuit
import ./samples

fn bred(seed: u32) -> Layout {
  samples.wandered(each(samples.nine_squares(), samples.twenty_four_squares()), seed, 20)
}

test "as much current leaves each junction as arrives" (seed: u32) {
  grown = bred(seed)
  found = junctions(grown)
  for at, it in found {
    arriving = it.arriving.sum() + if at == 0 { grown.tiling.width } else { 0 }
    leaving = it.leaving.sum() + if at == found.size - 1 { grown.tiling.width } else { 0 }
    expect arriving == leaving and arriving == it.right - it.left
  }

  sides = grown.tiling.squares.map(it => it.side).sorted()
  expect found.flat_map(it => it.leaving).sorted() == sides
}

test "each square's side is its wire's drop in voltage, in the least whole numbers" (seed: u32) {
  grown = bred(seed)
  voltages = circuit.voltages(grown.network) else panic("it grew")
  var common = 0
  for at, wire in grown.network.wires {
    side = grown.tiling.squares[at].side
    (some(top), some(bottom)) =
      (voltages.get(wire.top), voltages.get(wire.bottom)) else panic("each end has a voltage")
    expect top.minus(bottom) == Fraction(side, grown.tiling.height)
    common = common.gcd(side)
  }

  expect common == 1
  expect junctions(grown).map(it => it.voltage.text()).sorted()
    == voltages.values().map(it => it.text()).sorted()
}
