import ./samples

test "a quilt comes back as it was saved" (seed: u32) {
  saved = Quilt(samples.wandered(samples.nine_squares(), seed, 20)).shuffled(seed)
  expect json.decode<Design>(json.encode(Design(saved))).quilt() == saved
}

test "a design whose wires share an id is refused" {
  var design = Design(first_quilt)
  design.network.wires[1].id = design.network.wires[0].id
  expect design.quilt() is none
}

test "a design that still grows with a misnamed face can be bred from" (seed: u32) {
  var design = Design(first_quilt)
  design.network.wires[8].right = 77
  loaded = design.quilt() else panic("the other wires still place every square")
  expect samples.wandered(loaded.layout, seed, 20).tiling.squares.size >= 5
}
