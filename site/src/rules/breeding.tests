import ./samples
import ./sizing { lap_quilt }

fn founders_litter(wishes: Wishes, seed: Int) -> List<Tiling> {
  breed(samples.nine_squares(), lap_quilt, wishes, seed).offspring.map(it => it.tiling)
}

test "each generation has six offspring, unlike each other and their parent" {
  set_time_limit(120s)
  wishes = Wishes { growth: each(Growth.fewer, Growth.either, Growth.more) }
  var parent = samples.nine_squares()
  for seed in 0..16 {
    offspring = breed(parent, lap_quilt, wishes, seed).offspring
    expect Set.of((offspring + [parent]).map(it => sides(it.tiling))).size == 7
    expect offspring.all(it => 5 <= it.tiling.squares.size <= 24)
    parent = offspring[seed % 6]
  }
}

test "wishes are met when they can be" {
  seed = each(0..4)
  expect founders_litter(Wishes { growth: :more }, seed).count(it => it.squares.size > 9) == 6
  expect founders_litter(Wishes { growth: :fewer }, seed).count(it => it.squares.size < 9) == 6
  expect founders_litter(Wishes { all_different: true }, seed).count(it => it.is_all_different())
    == 6
}

test "a wish that can't be met still gets six offspring" {
  litter = founders_litter(Wishes { growth: :fewer, all_different: true }, 1)
  expect litter.count(it => it.squares.size < 9 and not it.is_all_different()) == 6
}

// Brooks, Smith, Stone and Tutte listed these in 1940. They left out the trivial ones, which only
// tack a square onto the side of a smaller layout.
test "the all-different layouts of nine and ten squares are just those in the literature" {
  var found = Set<(Int, Int)>()
  for seed in 0..12 {
    for it in founders_litter(Wishes { all_different: true }, seed) {
      (long, short) = (max(it.width, it.height), min(it.width, it.height))
      is_trivial = it.squares.any(square => square.side == short)
      if it.squares.size <= 10 and not is_trivial { found.add((long, short)) }
    }
  }

  // That leaves the founder itself, and 130 by 79, which is too narrow to be offered.
  expect found.keys().sorted() == [(57, 55), (65, 47), (69, 61), (105, 104), (111, 98), (115, 94)]
}

test "when no piece would be large enough, all are discarded" {
  cushion = Sizing { ..lap_quilt, longest: 128, smallest: 48 }
  litter = breed(samples.nine_squares(), cushion, Wishes {}, 1)
  expect litter.offspring.is_empty() and litter.discarded > 0
  expect litter.discarded == explore(samples.nine_squares(), cushion, Wishes {}, 1).size
}

test "the seed decides the litter" {
  expect founders_litter(Wishes {}, 7) == founders_litter(Wishes {}, 7)
  expect founders_litter(Wishes {}, 7) != founders_litter(Wishes {}, 8)
}

// The square marks that the layout's squares cover.
fn covered(tiling: Tiling, sizing: Sizing) -> Int {
  tiling.squares.sum(it => (it.side * sizing.unit(tiling)).pow(2))
}

test "an exact quilt's offspring are the six that meet the wishes with the least border" {
  (parent, bed) = (samples.nine_squares(), samples.exactly(70, 90))
  wishes = Wishes { all_different: each(false, true) }
  offspring = breed(parent, bed, wishes, 1).offspring.map(it => it.tiling)
  wanted = explore(parent, bed, wishes, 1)
    .map(it => it.tiling)
    .filter(it => bed.can_sew(it) and (it.is_all_different() or not wishes.all_different))
  expect offspring.all(it => wanted.has(it))
  expect offspring.map(it => covered(it, bed))
    == wanted.map(it => covered(it, bed)).sorted().reversed()[..6]
}

test "the sizes that are hidden have no say in the litter" {
  (parent, bed) = (samples.nine_squares(), samples.exactly(70, 90))
  (one, other) = each(
    (Sizing { ..bed, longest: 128 }, Sizing { ..bed, longest: 864 }),
    (lap_quilt, Sizing { ..lap_quilt, width: 128, length: 864 }),
  )
  expect breed(parent, one, Wishes {}, 1) == breed(parent, other, Wishes {}, 1)
}

test "an inner border has no say in the litter" {
  set_time_limit(120s)
  seed = each(0..12)
  (parent, plain) =
    (samples.wandered(samples.nine_squares(), seed, 6), samples.any_exact_size(seed))
  wishes = Wishes { growth: Growth.all[seed % 3], all_different: seed % 2 == 0 }
  expect breed(parent, Sizing { ..plain, inner_slot: seed % 6 }, wishes, seed)
    == breed(parent, plain, wishes, seed)
}
