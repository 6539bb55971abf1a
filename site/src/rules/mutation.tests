import ./circuit
import ./samples

table wires_gained(mutation: Mutation) -> Int {
  :add_wire or :split_junction  => 1
  :cut_wire or :merge_junctions => -1
  :move_battery                 => 0
}

fn every_wire_has_current(tried: Network) -> Bool {
  voltages = circuit.voltages(tried) else return false
  not tried.wires.is_empty()
    and tried.wires.all(it => voltages.get(it.top) != voltages.get(it.bottom))
}

// Growing refuses a bad layout quietly, so this is what would notice a mutation that crossed wires.
test "a mutant grows whenever all its wires carry current" (seed: u32, steps: List<Mutation>) {
  var rng = random.new(seed), current = network.founder
  for step in steps {
    mutant = mutate(current, step, edit rng) else panic("a sound network always mutates")
    expect mutant.wires.size == current.wires.size + wires_gained(step)
    expect Set.of(mutant.with_battery().map(it => it.id)).size == mutant.wires.size + 1

    grown = layout.grow(mutant)
    should_grow = mutant.wires.size <= layout.most_squares and every_wire_has_current(mutant)
    expect (grown is not none) == should_grow
    if grown is some(next) { current = next.network }
  }
}

test "the largest networks are solved without overflow" {
  var rng = random.new(each(0..10)), current = samples.nine_squares()
  while current.tiling.squares.size < layout.most_squares {
    step: Mutation = if rng.chance(0.5) { :add_wire } else { :split_junction }
    tries = List.filled_by(12, _ => layout.grow(try mutate(current.network, step, edit rng)))
    finest = tries.filter_map(it => it).max_by(it => it.tiling.width + it.tiling.height)
    if finest is some(next) { current = next }
  }

  expect current.tiling.width > 50_000
}

test "the dual network grows the same squares, flipped" {
  tiling = samples.grown(dual(network.founder)).tiling
  expect (tiling.width, tiling.height) == (32, 33)
}
