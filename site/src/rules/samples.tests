// Networks whose layouts are known, and sizes to make them at, for the other tests to share.
import random
import ./layout { Layout }
import ./measure { Measure }
import ./mutation { Mutation }
import ./network { Network, Wire }
import ./ruler { Ruler }
import ./sizing { Sizing, lap_quilt }

// Each row is a wire's top, bottom, left and right, and the first is the battery.
pub fn network_of(rows: [(Int, Int, Int, Int)]) -> Network {
  wires = List.filled_by(rows.size, id => {
    (top, bottom, left, right) = rows[id]
    Wire { id, top, bottom, left, right }
  })

  Network { battery: wires[0], wires: wires[1..] }
}

pub fn grown(from: Network) -> Layout { layout.grow(from) else panic("the sample should grow") }

// 33 by 32, with sides 18, 15, 7, 8, 14, 4, 10, 1 and 9.
pub fn nine_squares() -> Layout { grown(network.founder) }

// 3 by 2: a square of 2, with two of 1 to its right.
pub fn three_squares() -> Layout {
  grown(network_of([(0, 2, 2, 0), (0, 2, 0, 1), (0, 1, 1, 2), (1, 2, 1, 2)]))
}

// 2 by 2, with four corners that meet in the middle.
pub fn four_patch() -> Layout {
  grown(network_of([(0, 2, 3, 0), (0, 1, 0, 1), (0, 1, 1, 3), (1, 2, 0, 2), (1, 2, 2, 3)]))
}

// 212 by 224, so it's taller than it's wide. It has the most squares that a layout can, and several
// are equal. Their sides run from 97 down to 5.
pub fn twenty_four_squares() -> Layout {
  grown(network_of([
    (13, 3, 2, 4), (0, 2, 0, 6), (13, 0, 5, 6), (0, 11, 9, 11), (13, 7, 4, 5), (2, 5, 11, 8),
    (9, 3, 8, 2), (5, 6, 3, 10), (4, 12, 4, 3), (7, 5, 3, 5), (6, 3, 4, 1), (1, 2, 6, 2),
    (7, 4, 4, 3), (2, 8, 8, 2), (8, 9, 8, 2), (0, 5, 5, 9), (10, 5, 12, 11), (5, 3, 1, 8),
    (11, 5, 9, 12), (5, 6, 10, 1), (11, 10, 7, 11), (12, 6, 4, 3), (13, 1, 6, 2), (0, 2, 11, 0),
    (11, 10, 12, 7),
  ]))
}

// 128 by 177, with two squares of 1, one on top of the other.
pub fn twin_specks() -> Layout {
  grown(network_of([
    (0, 1, 2, 5), (0, 2, 0, 2), (0, 5, 5, 0), (3, 1, 4, 2), (4, 1, 5, 4), (2, 5, 0, 1),
    (2, 3, 1, 2), (5, 6, 3, 1), (6, 4, 3, 6), (5, 4, 5, 3), (6, 3, 6, 1), (3, 7, 6, 4),
    (7, 4, 6, 4),
  ]))
}

// 106 by 100, with sides from 57 down to 4.
pub fn thirteen_squares() -> Layout {
  grown(network_of([
    (5, 0, 0, 5), (0, 2, 0, 2), (2, 5, 0, 1), (2, 7, 1, 3), (7, 5, 1, 7), (0, 1, 2, 5),
    (1, 6, 2, 3), (1, 3, 6, 5), (7, 3, 7, 6), (3, 5, 4, 5), (1, 4, 3, 6), (6, 2, 2, 3),
    (4, 7, 3, 6), (3, 5, 7, 4),
  ]))
}

// 17 by 26, with sides from 17 down to 1.
pub fn tight_fit() -> Layout {
  grown(network_of([
    (0, 5, 2, 0), (0, 2, 0, 2), (3, 1, 4, 2), (1, 4, 4, 2), (2, 5, 0, 1), (2, 3, 5, 2),
    (3, 5, 1, 3), (3, 4, 3, 4), (4, 5, 3, 2), (2, 3, 1, 5),
  ]))
}

// 1121 by 1091, which is more units than the longest quilt has eighths of an inch.
pub fn metric_only() -> Layout {
  grown(network_of([
    (0, 1, 8, 7), (0, 2, 0, 9), (0, 5, 5, 0), (3, 1, 4, 8), (4, 7, 7, 4), (2, 5, 0, 1),
    (2, 3, 1, 2), (5, 6, 3, 1), (6, 4, 3, 6), (5, 4, 5, 3), (6, 3, 6, 1), (4, 3, 4, 6),
    (0, 4, 7, 5), (0, 3, 2, 8), (7, 1, 7, 4), (0, 2, 9, 2),
  ]))
}

// A layout that's `steps` random mutations away from `start`.
pub fn wandered(take start: Layout, seed: Int, steps: Int) -> Layout {
  var rng = random.new(seed)
  for _ in 0..steps {
    step = Mutation.all[rng.below(Mutation.all.size)]
    if mutation.regrow(start, step, edit rng) is some(next) and next.tiling.squares.size >= 5 {
      start = next
    }
  }

  start
}

// A first visit's sizes, but for a quilt of exactly this many inches.
pub fn exactly(width: Int, length: Int) -> Sizing {
  Sizing { ..lap_quilt, is_exact: true, width: width * 8, length: length * 8 }
}

// The same, with an inner border in Linen.
pub fn with_linen(width: Int, length: Int) -> Sizing {
  Sizing { ..exactly(width, length), inner_slot: 3 }
}

// Any exact size that the controls offer, on either ruler.
pub fn any_exact_size(seed: Int) -> Sizing {
  var rng = random.new(seed)
  var drawn = Sizing {
    ..lap_quilt,
    ruler: Ruler.all[rng.below(2)],
    is_exact: true,
    border_slot: rng.below(6),
  }

  for measure in Measure.all {
    choices = measure.choices(drawn.ruler)
    measure.set(edit drawn, choices[rng.below(choices.size)])
  }

  drawn
}
