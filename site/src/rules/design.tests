import ./breeding { Wishes }
import ./cutting
import ./junction
import ./samples
import ./sewing
import ./sizing { lap_quilt }

test "a quilt comes back as it was saved" (seed: u32) {
  saved = Quilt(samples.wandered(samples.nine_squares(), seed, 20)).shuffled(seed)
  expect json.decode<Design>(json.encode(Design(saved))).quilt() == saved
}

test "a design whose wires share an id is refused" {
  var design = Design(first_quilt)
  design.network.wires[1].id = design.network.wires[0].id
  expect design.quilt() is none
}

test "a design that still grows with a misnamed face can be bred from" (seed: u32) {
  var design = Design(first_quilt)
  design.network.wires[8].right = 77
  loaded = design.quilt() else panic("the other wires still place every square")
  expect samples.wandered(loaded.layout, seed, 20).tiling.squares.size >= 5
}

test "a design with too few squares to have offspring is refused" {
  expect Design(Quilt(samples.three_squares())).quilt() is none
}

type Name = Int where -1 <= it <= 7
type Harm = top(Name) | bottom(Name) | left(Name) | right(Name) | reversed | lost
type Harms = List<(u8, Harm)> where 1 <= it.size <= 3

fn harmed(harms: Harms) -> Design {
  var wires = network.founder.with_battery()
  for (which, harm) in harms {
    at = Int(which) % wires.size
    match harm {
      :top(name) => wires[at].top = name
      :bottom(name) => wires[at].bottom = name
      :left(name) => wires[at].left = name
      :right(name) => wires[at].right = name
      :reversed => wires[at] = wires[at].reversed()
      :lost => _ = wires.remove(at)
    }
  }

  battery = wires.remove(wires.size - 1)
  Design { slots: first_quilt.slots[..wires.size], network: Network { battery, wires } }
}

test "a damaged design that still loads can be shown, bred, sewn and saved" (harms: Harms) {
  set_time_limit(120s)
  loaded = harmed(harms).quilt() else return
  expect Design(loaded).quilt() == loaded
  expect junction.junctions(loaded.layout).sum(it => it.leaving.size) == loaded.slots.size
  expect breeding.breed(loaded.layout, lap_quilt, Wishes {}, 1).offspring.size == 6
  if cutting.pieces(loaded, lap_quilt) is some(pieces) {
    expect not sewing.steps(pieces).is_empty()
  }
}
