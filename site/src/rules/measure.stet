// The three lengths that a quilter chooses, and the choices that each ruler offers for them.
import ./ruler { Ruler }
import ./sizing { Marks, Sizing }
import ./tiling { Tiling }

pub table Measure | label: Str {
  longest         | "Longest side, at most"
  smallest        | "Smallest piece you'll sew"
  allowance       | "Seam allowance"
}

// The least choice, the greatest, and the step between them, all in marks.
table limits(measure: Measure, ruler: Ruler) -> (Marks, Marks, Marks) {
  :longest   | :inches      => (128, 864, 16)
  :longest   | :centimeters => (400, 2750, 50)
  :smallest  | :inches      => (4, 48, 2)
  :smallest  | :centimeters => (10, 150, 5)
  :allowance | :inches      => (1, 5, 1)
  :allowance | :centimeters => (3, 15, 1)
}

pub fn Measure.choices(self, ruler: Ruler) -> List<Marks> {
  (least, greatest, step) = limits(self, ruler)
  List.filled_by((greatest - least) / step + 1, at => least + at * step)
}

pub fn Measure.in_sizing(self, sizing: Sizing) -> Marks {
  match self {
    :longest => sizing.longest
    :smallest => sizing.smallest
    :allowance => sizing.allowance
  }
}

pub fn Measure.set(self, edit sizing: Sizing, marks: Marks) {
  claim sizing.ruler == old sizing.ruler and every measure: Measure {
    measure.in_sizing(sizing) == if measure == self { marks } else { measure.in_sizing(old sizing) }
  }

  match self {
    :longest => sizing.longest = marks
    :smallest => sizing.smallest = marks
    :allowance => sizing.allowance = marks
  }
}

// Moves each length to the nearest choice on this ruler.
pub fn converted(sizing: Sizing, ruler: Ruler) -> Sizing {
  claim result.ruler == ruler
  claim every measure: Measure { measure.choices(ruler).has(measure.in_sizing(result)) }

  Sizing {
    ruler,
    longest: nearest(:longest, sizing, ruler),
    smallest: nearest(:smallest, sizing, ruler),
    allowance: nearest(:allowance, sizing, ruler),
  }
}

fn nearest(measure: Measure, sizing: Sizing, ruler: Ruler) -> Marks {
  microns = measure.in_sizing(sizing) * sizing.ruler.microns_per_mark
  choices = measure.choices(ruler)
  closest = choices.min_by(marks => (marks * ruler.microns_per_mark - microns).abs())
  closest else panic("every measure has choices")
}

// What to change when a layout can't be sewn. After `smaller_pieces`, it may need to be longer too.
pub type Remedy = longer(Marks) | smaller_pieces | centimeters | another_layout

pub fn remedy(sizing: Sizing, tiling: Tiling) -> Remedy {
  claim match result {
    :longer(longest) => Measure.longest.choices(sizing.ruler).has(longest)
      and Sizing { ..sizing, longest }.can_sew(tiling)
    :smaller_pieces => roomiest(sizing.ruler).can_sew(tiling)
    :centimeters => sizing.ruler == :inches
      and roomiest(:centimeters).can_sew(tiling)
      and not roomiest(:inches).can_sew(tiling)
    :another_layout =>
      not roomiest(sizing.ruler).can_sew(tiling) and not roomiest(:centimeters).can_sew(tiling)
  }

  needed = sizing.length_needed(tiling)
  enough = Measure.longest.choices(sizing.ruler).filter(marks => marks >= needed).min()
  if enough is some(longest) { return :longer(longest) }
  if roomiest(sizing.ruler).can_sew(tiling) { return :smaller_pieces }
  if roomiest(:centimeters).can_sew(tiling) { :centimeters } else { :another_layout }
}

// The longest quilt and the smallest pieces that this ruler offers.
fn roomiest(ruler: Ruler) -> Sizing {
  claim result.ruler == ruler
  claim every measure: Measure { measure.choices(ruler).has(measure.in_sizing(result)) }

  converted(Sizing { ruler, longest: 2750, smallest: 1, allowance: 1 }, ruler)
}
