import ./samples { network_of }

test "the founder grows into Moroń's rectangle" {
  tiling = samples.nine_squares().tiling
  expect (tiling.width, tiling.height) == (33, 32)
  expect tiling.squares.map(it => it.side) == [18, 15, 7, 8, 14, 4, 10, 1, 9]
  expect tiling.squares.map(it => it.left) == [0, 18, 18, 25, 0, 14, 14, 24, 24]
  expect tiling.squares.map(it => it.top) == [0, 0, 15, 15, 18, 18, 22, 22, 23]
  expect tiling.is_all_different()
}

test "two wires in a row carry half the current of one" {
  tiling = samples.three_squares().tiling
  expect tiling.squares.map(it => it.side) == [2, 1, 1]
  expect not tiling.is_all_different()
}

test "it doesn't matter which way round a wire is written" {
  var turned = network.founder
  at = each(0..9)
  turned.wires[at] = turned.wires[at].reversed()
  expect grow(turned) == samples.nine_squares()
}

test "a balanced bridge has a wire with no current, so it doesn't grow" {
  arms = [(0, 3, 3, 0), (0, 1, 0, 1), (0, 2, 1, 3), (1, 3, 0, 2), (2, 3, 2, 3), (1, 2, 2, 1)]
  expect grow(network_of(arms)) is none
}

test "a network with a loose wire, or with none, doesn't grow" {
  expect grow(network_of([(0, 1, 1, 0), (0, 1, 0, 1), (2, 3, 1, 1)])) is none
  expect grow(network_of([(0, 1, 1, 0)])) is none
}

// A saved network can be edited by hand, so nothing about it can be taken for granted.
test "a tangle of wires is refused, unless it really fills a rectangle" (tangle: Network) {
  var damaged = network.founder
  damaged.wires.extend(tangle.wires)
  tiling = grow(each(tangle, damaged))?.tiling else return
  expect tiling.squares.sum(it => it.side * it.side) == tiling.width * tiling.height
}
