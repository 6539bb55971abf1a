// The six measures that a quilter chooses, and the choices that each ruler offers for them.
import ./ruler { Ruler }
import ./sizing { Marks, Sizing }

pub table Measure | label: Str {
  longest         | "Longest side, at most"
  width           | "Width"
  length          | "Length"
  smallest        | "Smallest piece you'll sew"
  allowance       | "Seam allowance"
  fabric_width    | "Fabric width"
}

pub fn Measure.choices(self, ruler: Ruler) -> List<Marks> { offered(self, ruler) }

pub fn Measure.choices_from(self, least: Int, ruler: Ruler) -> List<Marks> {
  @choices(ruler).filter(marks => marks >= least)
}

pub fn Measure.least(self, ruler: Ruler) -> Marks {
  @choices(ruler).min() else panic("every measure has choices")
}

pub fn Measure.greatest(self, ruler: Ruler) -> Marks {
  @choices(ruler).max() else panic("every measure has choices")
}

table offered(measure: Measure, ruler: Ruler) -> List<Marks> {
  :longest or :width or :length | :inches      => evenly(128, 864, 16)
  :longest or :width or :length | :centimeters => evenly(400, 2750, 50)
  :smallest                     | :inches      => evenly(4, 48, 2)
  :smallest                     | :centimeters => evenly(10, 150, 5)
  :allowance                    | :inches      => evenly(1, 5, 1)
  :allowance                    | :centimeters => evenly(3, 15, 1)
  :fabric_width                 | :inches      => [40 * 8, 42 * 8, 54 * 8, 60 * 8, 108 * 8]
  :fabric_width                 | :centimeters => [1020, 1070, 1370, 1520, 2740]
}

fn evenly(least: Marks, greatest: Marks, step: Marks) -> List<Marks> {
  List.filled_by((greatest - least) / step + 1, at => least + at * step)
}

pub fn Measure.in_sizing(self, sizing: Sizing) -> Marks {
  match self {
    :longest => sizing.longest
    :width => sizing.width
    :length => sizing.length
    :smallest => sizing.smallest
    :allowance => sizing.allowance
    :fabric_width => sizing.fabric_width
  }
}

pub fn Measure.set(self, edit sizing: Sizing, marks: Marks) {
  claim sizing.is_exact == old sizing.is_exact and sizing.border_slot == old sizing.border_slot
  claim sizing.inner_slot == old sizing.inner_slot
  claim sizing.ruler == old sizing.ruler and every measure: Measure {
    measure.in_sizing(sizing) == if measure == self { marks } else { measure.in_sizing(old sizing) }
  }

  match self {
    :longest => sizing.longest = marks
    :width => sizing.width = marks
    :length => sizing.length = marks
    :smallest => sizing.smallest = marks
    :allowance => sizing.allowance = marks
    :fabric_width => sizing.fabric_width = marks
  }
}

// Moves each measure to the nearest choice on this ruler.
pub fn converted(sizing: Sizing, ruler: Ruler) -> Sizing {
  claim result.ruler == ruler
  claim result.is_exact == sizing.is_exact and result.border_slot == sizing.border_slot
  claim result.inner_slot == sizing.inner_slot
  claim every measure: Measure { measure.choices(ruler).has(measure.in_sizing(result)) }

  Sizing {
    ..sizing,
    ruler,
    longest: Measure.longest.nearest_choice(sizing, ruler),
    width: Measure.width.nearest_choice(sizing, ruler),
    length: Measure.length.nearest_choice(sizing, ruler),
    smallest: Measure.smallest.nearest_choice(sizing, ruler),
    allowance: Measure.allowance.nearest_choice(sizing, ruler),
    fabric_width: Measure.fabric_width.nearest_choice(sizing, ruler),
  }
}

// The choice on `ruler` that's nearest to what `sizing` has, which may be on the other ruler.
pub fn Measure.nearest_choice(self, sizing: Sizing, ruler: Ruler) -> Marks {
  microns = @in_sizing(sizing) * sizing.ruler.microns_per_mark
  closest = @choices(ruler).min_by(marks => (marks * ruler.microns_per_mark - microns).abs())
  closest else panic("every measure has choices")
}
