import ./samples { exactly }
import ./sizing { lap_quilt }

expect roomiest(lap_quilt, :inches)
  is Sizing { longest: 864, width: 864, length: 864, smallest: 4, fabric_width: 864, .. }

expect roomiest(lap_quilt, :centimeters)
  is Sizing { longest: 2750, width: 2750, length: 2750, smallest: 10, fabric_width: 2740, .. }

test "an exact quilt is offered a larger size, wider fabric or both, as it needs" {
  tiling = samples.nine_squares().tiling
  expect remedy(exactly(30, 30), tiling) == :resized(exactly(32, 36))

  coarse = Sizing { ..exactly(90, 100), smallest: 20 }
  expect remedy(coarse, tiling) == :resized(Sizing { ..coarse, fabric_width: 54 * 8 })
  expect remedy(Sizing { ..exactly(70, 90), smallest: 20 }, tiling)
    == :resized(Sizing { ..exactly(80, 90), smallest: 20, fabric_width: 54 * 8 })
  expect remedy(Sizing { ..coarse, smallest: 48 }, tiling) == :smaller_pieces
  expect remedy(coarse, samples.metric_only().tiling) == :centimeters
}

// The offer for a tight fit with 4-inch pieces, as a width and a length in inches.
fn offer_near(width: Int, length: Int) -> (Int, Int) {
  chosen = Sizing { ..exactly(width, length), smallest: 32 }
  :resized(other) = remedy(chosen, samples.tight_fit().tiling) else panic("some size would do")
  expect other
    == Sizing { ..chosen, width: other.width, length: other.length, fabric_width: 108 * 8 }
  (other.width / 8, other.length / 8)
}

test "where no larger size would do, the nearest is offered, and on a tie the greater" {
  expect offer_near(70, 108) == (68, 104) and offer_near(108, 70) == (104, 68)
  expect offer_near(16, 106) == (68, 104)
  expect offer_near(72, 108) == (76, 104)
  expect offer_near(108, 108) == (104, 104)
}

test "of two sizes that are as near and as great, the narrower is offered, on the narrowest fabric" {
  // With 4-inch pieces its squares take 106 by 100 inches, and the largest is 57.
  chosen = Sizing { ..exactly(108, 108), smallest: 32 }
  tiling = samples.thirteen_squares().tiling
  wanted = Sizing { ..chosen, width: 100 * 8, length: 106 * 8, fabric_width: 60 * 8 }
  expect remedy(chosen, tiling) == :resized(wanted)
  expect remedy(Sizing { ..chosen, fabric_width: 108 * 8 }, tiling)
    == :resized(Sizing { ..wanted, fabric_width: 108 * 8 })
}

test "following the advice ends with an exact quilt that can be sewn" (seed: u32) {
  start = if seed % 2 == 0 { samples.nine_squares() } else { samples.metric_only() }
  tiling = samples.wandered(start, seed, 3).tiling
  var chosen = samples.any_exact_size(seed)
  for _ in 0..3 {
    if chosen.can_sew(tiling) { break }
    match remedy(chosen, tiling) {
      :longer(_) => panic("that control is hidden")
      :resized(other) => chosen = copy other
      :smaller_pieces => chosen.smallest = Measure.smallest.choices(chosen.ruler)[0]
      :centimeters => chosen = measure.converted(chosen, :centimeters)
      :another_layout => {
        // With pieces of 1 cm, the squares leave no room for borders in 275 cm.
        unit = Int(10).ceil_div(tiling.smallest_side())
        expect unit * max(tiling.width, tiling.height) > 2730
        return
      }
    }
  }

  expect chosen.is_exact and chosen.can_sew(tiling)
}
