// A layout with a fabric for each of its squares.
import random
import ./fabric { Slot }
import ./layout { Layout }
import ./square { Square }

const all_slots: List<Slot> = [0, 1, 2, 3, 4, 5]

pub type Quilt { pub readonly layout: Layout, pub readonly slots: List<Slot> }
  claim @slots.size == @layout.tiling.squares.size

pub fn Quilt.of(layout: Layout, slots: [Slot]) -> Quilt? {
  if slots.size != layout.tiling.squares.size { return none }
  Quilt { layout, slots }
}

// Deals out all six fabrics, so that no two neighbors match.
pub fn Quilt.new(layout: Layout) -> Quilt {
  Quilt { layout, slots: deal(layout.tiling.squares, all_slots, []) }
}

pub fn Quilt.shuffled(self, seed: Int) -> Quilt {
  claim result.layout == @layout

  var rng = random.new(seed), order = all_slots
  rng.shuffle(edit order)
  Quilt { layout: @layout, slots: deal(@layout.tiling.squares, order, []) }
}

pub fn Quilt.paint(edit self, square: Int, slot: Slot) {
  claim @layout == old @layout
  claim every at, was in old @slots {
    @slots[at] == if at == square { slot } else { was }
  }

  @slots[square] = slot
}

// Each of the child's squares keeps the fabric that its wire had, unless that now matches a
// neighbor's. But if the quilter chose to let neighbors match, then every square keeps its fabric,
// and no other fabric is brought in.
pub fn Quilt.dress(self, child: Layout) -> Quilt {
  claim result.layout == child
  claim if @has_matching_neighbors() {
    every at, slot in result.slots {
      @slots.has(slot) and slot == (@slot_of_wire(child.network.wires[at].id) else slot)
    }
  }

  inherited = child.network.wires.map(wire => @slot_of_wire(wire.id))
  if not @has_matching_neighbors() {
    return Quilt { layout: child, slots: deal(child.tiling.squares, all_slots, inherited) }
  }

  dealt = deal(child.tiling.squares, @slots, inherited)
  Quilt { layout: child, slots: List.filled_by(dealt.size, at => inherited[at] else dealt[at]) }
}

fn Quilt.slot_of_wire(self, id: Int) -> Slot? {
  @slots[try @layout.network.wires.find_where(wire => wire.id == id)]
}

fn Quilt.has_matching_neighbors(self) -> Bool {
  squares = @layout.tiling.squares
  for i, one in squares {
    for j, other in squares {
      if @slots[i] == @slots[j] and one.touches(other) { return true }
    }
  }

  false
}

// Goes from the largest square down. No more than five of a square's neighbors can come before it,
// so six fabrics are enough to keep it from matching any. A square that can't have the fabric that
// it prefers leaves its neighbors theirs, if it can.
fn deal(squares: [Square], choices: [Slot], preferred: [Slot?]) -> List<Slot> {
  claim result.size == squares.size
  claim every slot in result { choices.has(slot) }

  var slots = List.filled(squares.size, choices[0]), done = List<Int>()
  order = square.largest_first(squares)
  wanted = List.filled_by(squares.size, at => preferred.get(at) else none)
  for at in order {
    neighbors = order.filter(other => squares[other].touches(squares[at]))
    best = choices.min_by(
      slot => (
        neighbors.count(other => done.has(other) and slots[other] == slot),
        wanted[at] != slot,
        neighbors.count(other => wanted[other] == slot),
        done.count(other => slots[other] == slot),
      )
    )
    slots[at] = best else panic("there's at least one choice")
    done.push(at)
  }

  slots
}
