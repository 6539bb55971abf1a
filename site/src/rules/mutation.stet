// Small random changes to a network, each of which keeps it flat.
import random { Rng }
import ./layout { Layout }
import ./network { Network, Wire }

pub type Mutation = add_wire | cut_wire | split_junction | merge_junctions | move_battery

pub fn regrow(parent: Layout, mutation: Mutation, edit rng: Rng) -> Layout? {
  layout.grow(try mutate(parent.network, mutation, edit rng))
}

// The parent has to be a network that grows. The result may not be, since a wire can lose its
// current. Returns none if the parent's faces turn out to be misnamed, as a damaged save's can be.
fn mutate(parent: Network, mutation: Mutation, edit rng: Rng) -> Network? {
  match mutation {
    :add_wire => add_wire(parent, edit rng)
    :cut_wire => cut_wire(parent, edit rng)
    :split_junction => dual(try add_wire(dual(parent), edit rng))
    :merge_junctions => dual(cut_wire(dual(parent), edit rng))
    :move_battery => move_battery(parent, edit rng)
  }
}

// Runs a new wire across a face, so that it crosses no other. The wires on one side of it then
// border a new face.
fn add_wire(parent: Network, edit rng: Rng) -> Network? {
  var wires = parent.with_battery()
  chosen = wires[rng.below(wires.size)]
  border = try clockwise_border(wires, if rng.chance(0.5) { chosen } else { chosen.reversed() })
  enclosed = border[..rng.between(1, border.size - 1)]

  old_face = border[0].left
  new_face = first_unused(wires.flat_map(wire => [wire.left, wire.right]))
  for edit wire in wires {
    if enclosed.any(it => it.id == wire.id) { rename_face(edit wire, old_face, new_face) }
  }

  added = Wire {
    id: first_unused(wires.map(wire => wire.id)),
    top: enclosed[0].top,
    bottom: enclosed[enclosed.size - 1].bottom,
    left: old_face,
    right: new_face,
  }

  battery = wires.remove(wires.size - 1)
  Network { battery, wires: wires + [added] }
}

// The wires around the face to the left of `first`, each turned to start where the last one ends.
fn clockwise_border(wires: [Wire], first: Wire) -> List<Wire>? {
  around = wires.flat_map(wire => [wire, wire.reversed()]).filter(wire => wire.left == first.left)
  if around.size < 2 { return none }

  var border: List<Wire> = [first]
  for at in 1..around.size {
    border.push(try around.first_where(wire => wire.top == border[at - 1].bottom))
  }

  border
}

// The faces on either side of the wire become one.
fn cut_wire(take network: Network, edit rng: Rng) -> Network {
  cut = network.wires.remove(rng.below(network.wires.size))
  for edit wire in network.wires { rename_face(edit wire, cut.right, cut.left) }
  rename_face(edit network.battery, cut.right, cut.left)
  network
}

// The battery trades places with a wire, which changes every current at once.
fn move_battery(take network: Network, edit rng: Rng) -> Network {
  at = rng.below(network.wires.size)
  (network.battery, network.wires[at]) = (network.wires[at], network.battery)
  network
}

// Swaps junctions with faces, which flips the quilt about its diagonal. So whatever can be done to
// a face can be done to a junction.
fn dual(network: Network) -> Network {
  Network { battery: flipped(network.battery), wires: network.wires.map(flipped) }
}

fn flipped(wire: Wire) -> Wire {
  Wire { id: wire.id, top: wire.left, bottom: wire.right, left: wire.top, right: wire.bottom }
}

fn rename_face(edit wire: Wire, from: Int, to: Int) {
  if wire.left == from { wire.left = to }
  if wire.right == from { wire.right = to }
}

fn first_unused(names: [Int]) -> Int {
  var name = 0
  while names.has(name) { name += 1 }
  name
}
