import ./layout { Layout }
import ./samples
import ./square { Square }

// Each piece is named by its position, so that layouts too fine to cut can be tried too.
fn pieces_of(grown: Layout) -> List<Piece> {
  squares = grown.tiling.squares
  List.filled_by(squares.size, at => Piece {
    letter: "{at}",
    square: squares[at],
    slot: 0,
    finished: squares[at].side,
    cut: squares[at].side,
  })
}

// The two ends of the edge that touching squares share.
fn shared_edge(a: Square, b: Square) -> [(Int, Int); 2] {
  [
    (max(a.left, b.left), max(a.top, b.top)),
    (min(a.right(), b.right()), min(a.bottom(), b.bottom())),
  ]
}

fn point_on(it: Seam, along: Int) -> (Int, Int) {
  if it.direction == :across { (along, it.line) } else { (it.line, along) }
}

fn position(piece: Piece) -> Int {
  piece.letter.to_int() else panic("it's named by its position")
}

test "a four-patch is sewn in two rows, with no partial seam" {
  said = steps(pieces_of(samples.four_patch())).map(it => it.instruction())
  expect said == ["Sew 0 to 1.", "Sew 2 to 3.", "Sew 0+1 to 2+3."]
}

test "the steps join each pair of neighbors once, along edges that are already whole" (seed: u32) {
  grown = samples.wandered(samples.nine_squares(), seed, 60)
  squares = grown.tiling.squares
  var joined = List<(Int, Int)>(), stitched = Set<(Int, Int, (Int, Int))>()
  for step in steps(pieces_of(grown)) {
    match step {
      :begin(it, end) => {
        (one, other) = if end == it.from {
          (it.before[0], it.after[0])
        } else {
          (it.before[it.before.size - 1], it.after[it.after.size - 1])
        }

        stitched.add((position(one), position(other), point_on(it, end)))
      }
      :sew(it) | :finish(it) => {
        (before, after) = (it.before.map(position), it.after.map(position))
        for side in [before, after] {
          for at in 1..side.size {
            along = if it.direction == :across {
              squares[side[at]].left
            } else {
              squares[side[at]].top
            }

            expect stitched.has((side[at - 1], side[at], point_on(it, along)))
          }
        }

        for (a, b) in before.flat_map(a => after.map(b => (a, b))) {
          if not squares[a].touches(squares[b]) { continue }
          joined.push((a, b))
          for end in shared_edge(squares[a], squares[b]) { stitched.add((a, b, end)) }
        }
      }
    }
  }

  neighbors = squares.sum(a => squares.count(b => a.touches(b))) / 2
  expect joined.size == neighbors and Set.of(joined).size == neighbors
}

test "a partial seam starts where its pieces are flush, and is finished later" (seed: u32) {
  grown = samples.wandered(samples.twenty_four_squares(), seed, 10)
  all = steps(pieces_of(grown))
  for at, step in all {
    match step {
      :begin(it, end) => {
        (one, other) = it.pieces_at(end)
        (a, b) = (grown.tiling.squares[position(one)], grown.tiling.squares[position(other)])
        flush = [
          ("left", a.left == b.left), ("right", a.right() == b.right()),
          ("top", a.top == b.top), ("bottom", a.bottom() == b.bottom()),
        ]
        expect flush.any(
          ((name, is_flush)) => is_flush and step.instruction().contains("the {name},")
        )
        expect all[at..].has(:finish(it))
      }
      :finish(it) => expect all[..at].any(earlier => earlier is :begin(begun, _) and begun == it)
      :sew(_) => {}
    }
  }
}
