// What the warning advises when a layout can't be sewn at the size that was chosen.
import ./measure { Measure }
import ./ruler { Ruler }
import ./sizing { Marks, Sizing }
import ./tiling { Tiling }

// `longer` is for the longest side, and `resized` is for an exact quilt. After `smaller_pieces`, it
// may need one of those too.
pub type Remedy = longer(Marks) | resized(Sizing) | smaller_pieces | centimeters | another_layout

// The sizes that a search may offer for an exact quilt. A larger one is at least hers both ways.
type Reach = only_larger | any_size

pub fn remedy(sizing: Sizing, tiling: Tiling) -> Remedy {
  claim match result {
    :longer(longest) => not sizing.is_exact
      and Measure.longest.choices(sizing.ruler).has(longest)
      and Sizing { ..sizing, longest }.can_sew(tiling)
    :resized(best) => sizing.is_exact
      and (is_best(best, :only_larger, sizing, tiling)
        or (has_none(:only_larger, sizing, tiling) and is_best(best, :any_size, sizing, tiling)))
    :smaller_pieces => roomiest(sizing, sizing.ruler).can_sew(tiling)
    :centimeters => sizing.ruler == :inches
      and roomiest(sizing, :centimeters).can_sew(tiling)
      and not roomiest(sizing, :inches).can_sew(tiling)
    :another_layout => not roomiest(sizing, sizing.ruler).can_sew(tiling)
      and not roomiest(sizing, :centimeters).can_sew(tiling)
  }

  // It never denies that there's a size, when one on offer would do with her smallest piece.
  claim if result is :smaller_pieces | :centimeters | :another_layout
      and Measure.fabric_width.choices(sizing.ruler).has(sizing.fabric_width) {
    every other: Sizing {
      if is_on_offer(other, sizing) { not other.can_sew(tiling) }
    }
  }

  if sizing.is_exact {
    found = best_size(:only_larger, sizing, tiling) else best_size(:any_size, sizing, tiling)
    if found is some(best) { return :resized(best) }

    // Narrower fabric than hers needn't be tried.
    prove every other: Sizing {
      if is_on_offer(other, sizing)
          and other.fabric_width < sizing.fabric_width
          and other.can_sew(tiling) {
        Sizing { ..other, fabric_width: sizing.fabric_width }.can_sew(tiling)
      }
    }
  } else {
    enough = Measure.longest.choices_from(sizing.length_needed(tiling), sizing.ruler)
    if enough.min() is some(longest) { return :longer(longest) }
  }

  if roomiest(sizing, sizing.ruler).can_sew(tiling) { return :smaller_pieces }
  if roomiest(sizing, :centimeters).can_sew(tiling) { :centimeters } else { :another_layout }
}

// The narrowest fabric that would do, hers or wider, and the best size on it.
fn best_size(reach: Reach, sizing: Sizing, tiling: Tiling) -> Sizing? {
  require sizing.is_exact
  claim match result {
    some(best) => is_best(best, reach, sizing, tiling)
    none => has_none(reach, sizing, tiling)
  }

  fabrics = Measure.fabric_width.choices_from(sizing.fabric_width, sizing.ruler)
  for at, fabric_width in fabrics {
    invariant every other: Sizing {
      if would_do(other, reach, sizing, tiling) { fabrics[at..].has(other.fabric_width) }
    }

    if best_on(fabric_width, reach, sizing, tiling) is some(best) { return best }
  }

  none
}

// The best size on one fabric. Each has to be considered, since a larger one can leave a border
// that's too thin where a smaller one leaves none.
fn best_on(fabric_width: Marks, reach: Reach, sizing: Sizing, tiling: Tiling) -> Sizing? {
  require sizing.is_exact
  proved require Measure.fabric_width.choices(sizing.ruler).has(fabric_width)
    and fabric_width >= sizing.fabric_width
  claim if result is some(best) {
    would_do(best, reach, sizing, tiling) and best.fabric_width == fabric_width
  }

  claim every other: Sizing {
    if would_do(other, reach, sizing, tiling) and other.fabric_width == fabric_width {
      is_as_good(result, other, reach, sizing)
    }
  }

  is_larger = reach == :only_larger
  widths = Measure.width.choices_from(if is_larger { sizing.width } else { 0 }, sizing.ruler)
  lengths = Measure.length.choices_from(if is_larger { sizing.length } else { 0 }, sizing.ruler)
  var best: Sizing? = none
  for row, width in widths {
    // Any size that would do is still to come, or is no better than `best`.
    invariant every other: Sizing {
      if would_do(other, reach, sizing, tiling) and other.fabric_width == fabric_width {
        widths[row..].has(other.width) or is_as_good(best, other, reach, sizing)
      }
    }

    for column, length in lengths {
      invariant every other: Sizing {
        if would_do(other, reach, sizing, tiling) and other.fabric_width == fabric_width {
          widths[row + 1..].has(other.width)
            or (other.width == width and lengths[column..].has(other.length))
            or is_as_good(best, other, reach, sizing)
        }
      }

      // Ranking a size is much quicker than finding whether it can be sewn.
      other = Sizing { ..sizing, width, length, fabric_width }
      if not is_as_good(best, other, reach, sizing) and other.can_sew(tiling) { best = other }
    }
  }

  best
}

fn is_as_good(best: Sizing?, other: Sizing, reach: Reach, sizing: Sizing) -> Bool {
  best is some(found) and rank(found, reach, sizing) <= rank(other, reach, sizing)
}

// The lowest rank is the best. After the narrowest fabric, larger sizes go by the least area, and
// others by the least change and then the greatest area. A tie goes to the lesser width.
fn rank(other: Sizing, reach: Reach, sizing: Sizing) -> (Int, Int, Int, Int) {
  area = other.width * other.length
  change = (other.width - sizing.width).abs() + (other.length - sizing.length).abs()
  match reach {
    :only_larger => (other.fabric_width, 0, area, other.width)
    :any_size => (other.fabric_width, change, -area, other.width)
  }
}

spec fn is_best(best: Sizing, reach: Reach, sizing: Sizing, tiling: Tiling) -> Bool {
  would_do(best, reach, sizing, tiling) and every other: Sizing {
    if would_do(other, reach, sizing, tiling) {
      rank(best, reach, sizing) <= rank(other, reach, sizing)
    }
  }
}

spec fn has_none(reach: Reach, sizing: Sizing, tiling: Tiling) -> Bool {
  every other: Sizing { not would_do(other, reach, sizing, tiling) }
}

// It's on offer and within reach, and can be sewn from her fabric or a wider one.
spec fn would_do(other: Sizing, reach: Reach, sizing: Sizing, tiling: Tiling) -> Bool {
  is_on_offer(other, sizing)
    and (reach == :any_size or (other.width >= sizing.width and other.length >= sizing.length))
    and other.fabric_width >= sizing.fabric_width
    and other.can_sew(tiling)
}

// She can get from `sizing` to `other` by the controls for the quilt's size and the fabric's width.
spec fn is_on_offer(other: Sizing, sizing: Sizing) -> Bool {
  Sizing { longest, width, length, fabric_width, .. } = other
  Measure.fabric_width.choices(sizing.ruler).has(fabric_width)
    and if sizing.is_exact {
      other == Sizing { ..sizing, width, length, fabric_width }
        and Measure.width.choices(sizing.ruler).has(width)
        and Measure.length.choices(sizing.ruler).has(length)
    } else {
      other == Sizing { ..sizing, longest, fabric_width }
        and Measure.longest.choices(sizing.ruler).has(longest)
    }
}

// The largest quilt, the widest fabric and the smallest pieces that this ruler offers.
fn roomiest(sizing: Sizing, ruler: Ruler) -> Sizing {
  claim result.ruler == ruler and result.is_exact == sizing.is_exact
  claim every measure: Measure { measure.choices(ruler).has(measure.in_sizing(result)) }

  Sizing {
    ..sizing,
    ruler,
    longest: Measure.longest.greatest(ruler),
    width: Measure.width.greatest(ruler),
    length: Measure.length.greatest(ruler),
    smallest: Measure.smallest.least(ruler),
    allowance: Measure.allowance.nearest_choice(sizing, ruler),
    fabric_width: Measure.fabric_width.greatest(ruler),
  }
}
