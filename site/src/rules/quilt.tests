import ./samples { nine_squares, wandered }

test "neighbors never match after a shuffle, or in the offspring of one" (seed: u32) {
  parent = Quilt(wandered(nine_squares(), seed, 40)).shuffled(seed)
  expect not parent.has_matching_neighbors()
  expect not parent.dress(wandered(parent.layout, seed, 3)).has_matching_neighbors()
}

test "squares keep the fabrics of their wires" (seed: u32) {
  parent = Quilt(nine_squares()).shuffled(seed)
  expect parent.dress(parent.layout).slots == parent.slots
}

test "a quilt of two fabrics has offspring of those two" (seed: u32) {
  parent = Quilt.of(nine_squares(), [4, 4, 4, 1, 1, 1, 4, 1, 1]) else panic("it has nine squares")
  expect parent.has_matching_neighbors()
  expect parent.dress(parent.layout).slots == parent.slots
  expect parent.dress(wandered(parent.layout, seed, 5)).slots.all(slot => slot is 1 | 4)
}

test "a quilt needs one fabric for each square" {
  expect Quilt.of(nine_squares(), [0, 1, 2]) is none
}
