// The batting, backing and binding for a quilt that finishes at `across` by `down` marks.
import ./ruler { Ruler }
import ./sizing { Sizing }

// The batting goes `overhang` beyond each side, and a `join` of two panels uses up that much of the
// backing. A `strip` of binding is that wide, and loses as much of its length to a slanting join.
// The binding has a `tail` left over once it has gone round.
data Margins { overhang: Size, join: Size, strip: Size, tail: Size }

table margins(ruler: Ruler) -> Margins {
  :inches      => Margins { overhang: 32, join: 8, strip: 20, tail: 80 }
  :centimeters => Margins { overhang: 100, join: 25, strip: 65, tail: 250 }
}

// Pieces that are all the fabric's full width. Each takes `each` marks along the bolt.
pub data Widths { count: Size, each: Size }

// How much fabric they take.
pub fn Widths.length(self) -> Int { @count * @each }

pub fn batting(across: Size, down: Size, ruler: Ruler) -> (Size, Size) {
  spec beyond = if ruler == :inches { 4 * 8 } else { 10 * 10 }
  claim result.0 == beyond + across + beyond and result.1 == beyond + down + beyond

  extra = 2 * margins(ruler).overhang
  (across + extra, down + extra)
}

pub fn backing(across: Size, down: Size, sizing: Sizing) -> Widths {
  require sizing.fabric_width > margins(sizing.ruler).join

  // The panels cover the batting. No others that do take less fabric, or as little in fewer panels.
  spec needed = batting(across, down, sizing.ruler)
  claim covers(result, needed.0, needed.1, sizing)
  claim result.length() * sizing.fabric_width >= needed.0 * needed.1
  claim every other: Widths {
    if covers(other, needed.0, needed.1, sizing) {
      result.length() < other.count * other.each
        or (result.length() == other.count * other.each and result.count <= other.count)
    }
  }

  (width, height) = batting(across, down, sizing.ruler)
  upright = Widths { count: panels_to_span(width, sizing), each: height }
  sideways = Widths { count: panels_to_span(height, sizing), each: width }
  if (upright.length(), upright.count) <= (sideways.length(), sideways.count) {
    upright
  } else {
    sideways
  }
}

spec fn covers(panels: Widths, width: Size, height: Size, sizing: Sizing) -> Bool {
  joined = joined_width(panels.count, sizing)
  (joined >= width and panels.each >= height) or (joined >= height and panels.each >= width)
}

spec fn joined_width(panels: Int, sizing: Sizing) -> Int {
  panels * sizing.fabric_width - (panels - 1) * if sizing.ruler == :inches { 8 } else { 25 }
}

fn panels_to_span(span: Size, sizing: Sizing) -> Size {
  require sizing.fabric_width > margins(sizing.ruler).join
  claim every count: Size { (joined_width(count, sizing) >= span) == (count >= result) }

  join = margins(sizing.ruler).join
  (span - join).ceil_div(sizing.fabric_width - join)
}

pub fn binding(across: Size, down: Size, sizing: Sizing) -> Widths {
  require sizing.fabric_width > margins(sizing.ruler).strip

  // The strips go round with enough over, and one fewer wouldn't.
  spec needed = across + down + across + down + if sizing.ruler == :inches { 10 * 8 } else { 250 }
  claim result.each == if sizing.ruler == :inches { 20 } else { 65 }
  claim result.count * (sizing.fabric_width - result.each) >= needed
  claim (result.count - 1) * (sizing.fabric_width - result.each) < needed

  Margins { strip, tail, .. } = margins(sizing.ruler)
  Widths { count: (2 * (across + down) + tail).ceil_div(sizing.fabric_width - strip), each: strip }
}
