// The lengths that a quilter chooses, and the choices that each ruler offers for them.
import ./ruler { Ruler }
import ./sizing { Marks, Sizing }
import ./tiling { Tiling }

pub table Measure | label: Str {
  longest         | "Longest side, at most"
  width           | "Width"
  length          | "Length"
  smallest        | "Smallest piece you'll sew"
  allowance       | "Seam allowance"
  fabric_width    | "Fabric width"
}

pub fn Measure.choices(self, ruler: Ruler) -> List<Marks> { offered(self, ruler) }

table offered(measure: Measure, ruler: Ruler) -> List<Marks> {
  :longest or :width or :length | :inches      => evenly(128, 864, 16)
  :longest or :width or :length | :centimeters => evenly(400, 2750, 50)
  :smallest                     | :inches      => evenly(4, 48, 2)
  :smallest                     | :centimeters => evenly(10, 150, 5)
  :allowance                    | :inches      => evenly(1, 5, 1)
  :allowance                    | :centimeters => evenly(3, 15, 1)
  :fabric_width                 | :inches      => [40 * 8, 42 * 8, 54 * 8, 60 * 8, 108 * 8]
  :fabric_width                 | :centimeters => [1020, 1070, 1370, 1520, 2740]
}

fn evenly(least: Marks, greatest: Marks, step: Marks) -> List<Marks> {
  List.filled_by((greatest - least) / step + 1, at => least + at * step)
}

pub fn Measure.in_sizing(self, sizing: Sizing) -> Marks {
  match self {
    :longest => sizing.longest
    :width => sizing.width
    :length => sizing.length
    :smallest => sizing.smallest
    :allowance => sizing.allowance
    :fabric_width => sizing.fabric_width
  }
}

pub fn Measure.set(self, edit sizing: Sizing, marks: Marks) {
  claim sizing.is_exact == old sizing.is_exact and sizing.border_slot == old sizing.border_slot
  claim sizing.inner_slot == old sizing.inner_slot
  claim sizing.ruler == old sizing.ruler and every measure: Measure {
    measure.in_sizing(sizing) == if measure == self { marks } else { measure.in_sizing(old sizing) }
  }

  match self {
    :longest => sizing.longest = marks
    :width => sizing.width = marks
    :length => sizing.length = marks
    :smallest => sizing.smallest = marks
    :allowance => sizing.allowance = marks
    :fabric_width => sizing.fabric_width = marks
  }
}

// Moves each length to the nearest choice on this ruler.
pub fn converted(sizing: Sizing, ruler: Ruler) -> Sizing {
  claim result.ruler == ruler
  claim result.is_exact == sizing.is_exact and result.border_slot == sizing.border_slot
  claim result.inner_slot == sizing.inner_slot
  claim every measure: Measure { measure.choices(ruler).has(measure.in_sizing(result)) }

  Sizing {
    ..sizing,
    ruler,
    longest: nearest(:longest, sizing, ruler),
    width: nearest(:width, sizing, ruler),
    length: nearest(:length, sizing, ruler),
    smallest: nearest(:smallest, sizing, ruler),
    allowance: nearest(:allowance, sizing, ruler),
    fabric_width: nearest(:fabric_width, sizing, ruler),
  }
}

fn nearest(measure: Measure, sizing: Sizing, ruler: Ruler) -> Marks {
  microns = measure.in_sizing(sizing) * sizing.ruler.microns_per_mark
  choices = measure.choices(ruler)
  closest = choices.min_by(marks => (marks * ruler.microns_per_mark - microns).abs())
  closest else panic("every measure has choices")
}

// What to change when a layout can't be sewn. `longer` is for the longest side, and `enlarged` and
// `reduced` are for an exact quilt. After `smaller_pieces`, it may need one of those too.
pub type Remedy =
  | longer(Marks)
  | enlarged(Sizing)
  | reduced(Sizing)
  | smaller_pieces
  | centimeters
  | another_layout

pub fn remedy(sizing: Sizing, tiling: Tiling) -> Remedy {
  claim match result {
    :longer(longest) => not sizing.is_exact
      and Measure.longest.choices(sizing.ruler).has(longest)
      and Sizing { ..sizing, longest }.can_sew(tiling)
    :enlarged(larger) => sizing.is_exact and enlarges(larger, sizing) and larger.can_sew(tiling)
    :reduced(other) => sizing.is_exact and is_nearest(other, sizing, tiling)
    :smaller_pieces => roomiest(sizing, sizing.ruler).can_sew(tiling)
    :centimeters => sizing.ruler == :inches
      and roomiest(sizing, :centimeters).can_sew(tiling)
      and not roomiest(sizing, :inches).can_sew(tiling)
    :another_layout => not roomiest(sizing, sizing.ruler).can_sew(tiling)
      and not roomiest(sizing, :centimeters).can_sew(tiling)
  }

  // It never denies that there's a size, when one on offer would do with her smallest piece.
  claim if result is :smaller_pieces | :centimeters | :another_layout
      and Measure.fabric_width.choices(sizing.ruler).has(sizing.fabric_width) {
    every other: Sizing {
      if is_on_offer(other, sizing) { not other.can_sew(tiling) }
    }
  }

  if sizing.is_exact {
    if least_enlargement(sizing, tiling) is some(larger) { return :enlarged(larger) }
    if nearest_size(sizing, tiling) is some(other) { return :reduced(other) }

    // Narrower fabric than hers needn't be tried.
    prove every other: Sizing {
      if is_on_offer(other, sizing)
          and other.fabric_width < sizing.fabric_width
          and other.can_sew(tiling) {
        Sizing { ..other, fabric_width: sizing.fabric_width }.can_sew(tiling)
      }
    }
  } else {
    enough = Measure.longest.choices_from(sizing.length_needed(tiling), sizing.ruler)
    if enough.min() is some(longest) { return :longer(longest) }
  }

  if roomiest(sizing, sizing.ruler).can_sew(tiling) { return :smaller_pieces }
  if roomiest(sizing, :centimeters).can_sew(tiling) { :centimeters } else { :another_layout }
}

fn Measure.choices_from(self, least: Int, ruler: Ruler) -> List<Marks> {
  @choices(ruler).filter(marks => marks >= least)
}

// The narrowest fabric that would do, and the smallest quilt on it. Each size has to be tried,
// since a larger one can leave a border that's too thin where a smaller one leaves none.
fn least_enlargement(sizing: Sizing, tiling: Tiling) -> Sizing? {
  claim if result is some(larger) { enlarges(larger, sizing) and larger.can_sew(tiling) }

  widths = Measure.width.choices_from(sizing.width, sizing.ruler)
  lengths = Measure.length.choices_from(sizing.length, sizing.ruler)
  for fabric_width in Measure.fabric_width.choices_from(sizing.fabric_width, sizing.ruler) {
    sewable = widths.filter_map(width => {
      lengths
        .map(length => Sizing { ..sizing, width, length, fabric_width })
        .first_where(it => it.can_sew(tiling))
    })

    if sewable.min_by(it => it.width * it.length) is some(least) { return least }
  }

  none
}

// The narrowest fabric that would do, and the size on it that's nearest to hers, larger or not.
fn nearest_size(sizing: Sizing, tiling: Tiling) -> Sizing? {
  require sizing.is_exact
  claim match result {
    some(best) => is_nearest(best, sizing, tiling)
    none => every other: Sizing { not would_do(other, sizing, tiling) }
  }

  resizings(sizing).filter(it => it.can_sew(tiling)).min_by(it => rank(it, sizing))
}

// Every width and length on offer, on her fabric and on each wider one.
fn resizings(sizing: Sizing) -> List<Sizing> {
  require sizing.is_exact
  claim every other: Sizing {
    result.has(other) == (is_on_offer(other, sizing) and other.fabric_width >= sizing.fabric_width)
  }

  (widths, lengths) = (Measure.width.choices(sizing.ruler), Measure.length.choices(sizing.ruler))
  fabrics = Measure.fabric_width.choices_from(sizing.fabric_width, sizing.ruler)
  choices = pairs(fabrics, pairs(widths, lengths))
  prove every other: Sizing {
    if is_on_offer(other, sizing) and other.fabric_width >= sizing.fabric_width {
      choices.has((other.fabric_width, (other.width, other.length)))
    }
  }

  choices.map(((fabric_width, (width, length))) => Sizing { ..sizing, width, length, fabric_width })
}

// Each of `firsts` with each of `seconds`.
fn pairs<A: Copy + Equal, B: Copy + Equal>(firsts: [A], seconds: [B]) -> List<(A, B)> {
  claim every pair in result { firsts.has(pair.0) and seconds.has(pair.1) }
  claim every first in firsts {
    every second in seconds { result.has((first, second)) }
  }

  firsts.flat_map(first => seconds.map(second => (first, second)))
}

// The lowest comes first: the narrowest fabric, the least change, the greatest area, the least
// width.
fn rank(other: Sizing, sizing: Sizing) -> (Int, Int, Int, Int) {
  change = (other.width - sizing.width).abs() + (other.length - sizing.length).abs()
  (other.fabric_width, change, -other.width * other.length, other.width)
}

spec fn is_nearest(best: Sizing, sizing: Sizing, tiling: Tiling) -> Bool {
  would_do(best, sizing, tiling) and every other: Sizing {
    if would_do(other, sizing, tiling) { rank(best, sizing) <= rank(other, sizing) }
  }
}

// It's on offer and can be sewn, from her fabric or a wider one.
spec fn would_do(other: Sizing, sizing: Sizing, tiling: Tiling) -> Bool {
  is_on_offer(other, sizing) and other.fabric_width >= sizing.fabric_width and other.can_sew(tiling)
}

// She can get from `sizing` to `other` by the controls for the quilt's size and the fabric's width.
spec fn is_on_offer(other: Sizing, sizing: Sizing) -> Bool {
  Sizing { longest, width, length, fabric_width, .. } = other
  Measure.fabric_width.choices(sizing.ruler).has(fabric_width)
    and if sizing.is_exact {
      other == Sizing { ..sizing, width, length, fabric_width }
        and Measure.width.choices(sizing.ruler).has(width)
        and Measure.length.choices(sizing.ruler).has(length)
    } else {
      other == Sizing { ..sizing, longest, fabric_width }
        and Measure.longest.choices(sizing.ruler).has(longest)
    }
}

// Only the quilt's measures and the fabric's width differ. They're on offer, and none is less.
spec fn enlarges(larger: Sizing, sizing: Sizing) -> Bool {
  Sizing { width, length, fabric_width, .. } = larger
  larger == Sizing { ..sizing, width, length, fabric_width }
    and width >= sizing.width
    and Measure.width.choices(sizing.ruler).has(width)
    and length >= sizing.length
    and Measure.length.choices(sizing.ruler).has(length)
    and fabric_width >= sizing.fabric_width
    and Measure.fabric_width.choices(sizing.ruler).has(fabric_width)
}

// The largest quilt, the widest fabric and the smallest pieces that this ruler offers.
fn roomiest(sizing: Sizing, ruler: Ruler) -> Sizing {
  claim result.ruler == ruler and result.is_exact == sizing.is_exact
  claim every measure: Measure { measure.choices(ruler).has(measure.in_sizing(result)) }

  converted(
    Sizing { ..sizing, longest: 2750, width: 2750, length: 2750, smallest: 1, fabric_width: 2750 },
    ruler,
  )
}
