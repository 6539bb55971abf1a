// How large a layout comes out in fabric, and whether it can be sewn at that size.
import json { Json }
import ./ruler { Ruler }
import ./tiling { Tiling }

// The longest length that the page offers is 275 cm.
pub type Marks = Int where 1 <= it <= 2750

// `longest` limits the finished quilt's sides, and `smallest` is the least finished piece that the
// quilter is willing to sew.
pub data Sizing is Json { ruler: Ruler, longest: Marks, smallest: Marks, allowance: Marks }

// A lap quilt of 66 inches, with pieces of an inch or more and quarter-inch seams.
pub const lap_quilt = Sizing { ruler: :inches, longest: 528, smallest: 8, allowance: 2 }

// How many marks one unit of the tiling gets. It's 0 if even one would make the quilt too long.
pub fn Sizing.scale(self, tiling: Tiling) -> Size {
  claim result * tiling.width <= @longest and result * tiling.height <= @longest
  claim (result + 1) * tiling.width > @longest or (result + 1) * tiling.height > @longest

  @longest / max(tiling.width, tiling.height)
}

pub fn Sizing.can_sew(self, tiling: Tiling) -> Bool {
  claim result == every square in tiling.squares { square.side * @scale(tiling) >= @smallest }

  scale = @scale(tiling)
  not tiling.squares.any(square => square.side * scale < @smallest)
}

// The least `longest` at which the tiling could be sewn.
pub fn Sizing.length_needed(self, tiling: Tiling) -> Int {
  claim @can_sew(tiling) == (@longest >= result)

  @smallest.ceil_div(tiling.smallest_side()) * max(tiling.width, tiling.height)
}

// Such as "66 × 64 in".
pub fn Sizing.finished_size(self, tiling: Tiling) -> Text {
  scale = @scale(tiling)
  "{@ruler.number(tiling.width * scale)} × {@ruler.length(tiling.height * scale)}"
}
