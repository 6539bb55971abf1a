// How large a layout comes out in fabric, and whether it can be sewn at that size.
import json { Json }
import ./fabric { Slot }
import ./ruler { Ruler }
import ./tiling { Tiling }

// The longest length that the page offers is 275 cm.
pub type Marks = Int where 1 <= it <= 2750

// An exact quilt finishes at `width` by `length`, and borders make up what its squares don't.
// Otherwise `longest` limits its sides. `smallest` is the least finished piece that the quilter is
// willing to sew, and `fabric_width` is measured between the selvages.
pub data Sizing {
  ruler: Ruler,
  is_exact: Bool,
  longest: Marks,
  width: Marks,
  length: Marks,
  border_slot: Slot,
  smallest: Marks,
  allowance: Marks,
  fabric_width: Marks,
}

pub Sizing is Json {
  is_saved = true
  version = 2

  // The sizes that an older save lacks start as a lap quilt's do, but on that save's own ruler.
  fn upgrade(take old: SizingV1) -> Sizing {
    kept = Sizing {
      ..lap_quilt,
      ruler: old.ruler,
      longest: old.longest,
      smallest: old.smallest,
      allowance: old.allowance,
    }

    match old.ruler {
      :inches => kept
      :centimeters => Sizing { ..kept, width: 1800, length: 2300, fabric_width: 1020 }
    }
  }
}

data SizingV1 { ruler: Ruler, longest: Marks, smallest: Marks, allowance: Marks }
pub SizingV1 is Json

// A lap quilt of 66 inches, with pieces of an inch or more, quarter-inch seams and 40-inch fabric.
// Made exact, it's 70 by 90 inches.
pub const lap_quilt = Sizing {
  ruler: :inches,
  is_exact: false,
  longest: 528,
  width: 560,
  length: 720,
  border_slot: 1,
  smallest: 8,
  allowance: 2,
  fabric_width: 320,
}

// How many marks one unit of the tiling gets. It's 0 if even one would make the quilt too long.
pub fn Sizing.scale(self, tiling: Tiling) -> Size {
  claim result * tiling.width <= @longest and result * tiling.height <= @longest
  claim (result + 1) * tiling.width > @longest or (result + 1) * tiling.height > @longest

  @longest / max(tiling.width, tiling.height)
}

pub fn Sizing.can_sew(self, tiling: Tiling) -> Bool {
  claim result == every square in tiling.squares { square.side * @scale(tiling) >= @smallest }

  scale = @scale(tiling)
  not tiling.squares.any(square => square.side * scale < @smallest)
}

// The least `longest` at which the tiling could be sewn.
pub fn Sizing.length_needed(self, tiling: Tiling) -> Int {
  claim @can_sew(tiling) == (@longest >= result)

  @smallest.ceil_div(tiling.smallest_side()) * max(tiling.width, tiling.height)
}

// The finished quilt's size in marks, across and then down.
pub fn Sizing.extent(self, tiling: Tiling) -> (Size, Size) {
  scale = @scale(tiling)
  (tiling.width * scale, tiling.height * scale)
}

// Such as "66 × 64 in".
pub fn Sizing.finished_size(self, tiling: Tiling) -> Text {
  (across, down) = @extent(tiling)
  @ruler.rectangle(across, down)
}
