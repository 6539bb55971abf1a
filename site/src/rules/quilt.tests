import ./network { Wire }
import ./samples { nine_squares, wandered }

test "neighbors never match after a shuffle, or in the offspring of one" (seed: u32) {
  parent = Quilt(wandered(nine_squares(), seed, 40)).shuffled(seed)
  expect not parent.has_matching_neighbors()
  expect not parent.dress(wandered(parent.layout, seed, 3)).has_matching_neighbors()
}

test "squares keep the fabrics of their wires" (seed: u32) {
  parent = Quilt(nine_squares()).shuffled(seed)
  expect parent.dress(parent.layout).slots == parent.slots
}

test "an offspring's square only loses its wire's fabric to a neighbor" (seed: u32) {
  parent = Quilt(wandered(nine_squares(), seed, 20)).shuffled(seed)
  child = parent.dress(wandered(parent.layout, seed, 4))
  squares = child.layout.tiling.squares
  for was_at, wire in parent.layout.network.wires {
    at = child.layout.network.wires.find_where(it => it.id == wire.id) else continue
    nearby = List
      .filled_by(squares.size, other => other)
      .filter(it => it == at or squares[it].touches(squares[at]))
    expect nearby.any(it => child.slots[it] == parent.slots[was_at])
  }
}

test "a square only takes a neighbor's fabric if it's its own too, or none is free" (seed: u32) {
  parent = Quilt(wandered(nine_squares(), seed, 20)).shuffled(seed)
  child = parent.dress(wandered(parent.layout, seed, 4))
  squares = child.layout.tiling.squares
  inherited = child.layout.network.wires.map(wire => parent.slot_of_wire(wire.id))
  for at, slot in child.slots {
    if inherited[at] == slot { continue }
    neighbors =
      List.filled_by(squares.size, it => it).filter(it => squares[it].touches(squares[at]))
    free = all_slots.filter(
      choice => neighbors.all(it => inherited[it] != choice and child.slots[it] != choice)
    )
    expect free.has(slot) or free.is_empty()
  }
}

test "a square that's added at the side leaves the others their fabrics" {
  var wider = network.founder
  wider.battery.right = 6
  wider.wires.push(Wire { id: 10, top: 0, bottom: 5, left: 6, right: 0 })
  parent = Quilt(nine_squares())
  expect parent.dress(samples.grown(wider)).slots[..9] == parent.slots
}

test "a quilt of two fabrics has offspring of those two" (seed: u32) {
  parent = Quilt.of(nine_squares(), [4, 4, 4, 1, 1, 1, 4, 1, 1]) else panic("it has nine squares")
  expect parent.has_matching_neighbors()
  expect parent.dress(parent.layout).slots == parent.slots
  expect parent.dress(wandered(parent.layout, seed, 5)).slots.all(slot => slot is 1 | 4)
}

test "a quilt needs one fabric for each square" {
  expect Quilt.of(nine_squares(), [0, 1, 2]) is none
}
