// How large a layout comes out in fabric, and whether it can be sewn at that size.
import json { Json }
import ./fabric { Slot }
import ./ruler { Ruler }
import ./tiling { Tiling }

// The greatest measure that the page offers is 275 cm.
pub type Marks = Int where 1 <= it <= 2750

// All that the size controls set.
//
// An exact quilt finishes at `width` by `length`, and borders make up what its squares don't.
// Otherwise `longest` limits its sides. `smallest` is the least finished piece that the quilter is
// willing to sew, and `fabric_width` is measured between the selvages. `inner_slot` is the inner
// border's fabric, if there is one.
pub data Sizing {
  ruler: Ruler,
  is_exact: Bool,
  longest: Marks,
  width: Marks,
  length: Marks,
  border_slot: Slot,
  inner_slot: Slot? = none,
  smallest: Marks,
  allowance: Marks,
  fabric_width: Marks,
}

pub Sizing is Json {
  is_saved = true
  version = 2

  // The sizes that an older save lacks start as a lap quilt's do, but on that save's own ruler.
  fn upgrade(take old: SizingV1) -> Sizing {
    kept = Sizing {
      ..lap_quilt,
      ruler: old.ruler,
      longest: old.longest,
      smallest: old.smallest,
      allowance: old.allowance,
    }

    match old.ruler {
      :inches => kept
      :centimeters => Sizing { ..kept, width: 1800, length: 2300, fabric_width: 1020 }
    }
  }
}

data SizingV1 { ruler: Ruler, longest: Marks, smallest: Marks, allowance: Marks }
pub SizingV1 is Json

// A lap quilt of 66 inches, with pieces of an inch or more, quarter-inch seams and 40-inch fabric.
// Made exact, it's 70 by 90 inches.
pub const lap_quilt = Sizing {
  ruler: :inches,
  is_exact: false,
  longest: 528,
  width: 560,
  length: 720,
  border_slot: 1,
  smallest: 8,
  allowance: 2,
  fabric_width: 320,
}

// How many marks one unit of the tiling gets. That's the most that are allowed, or 0 if none are.
pub fn Sizing.unit(self, tiling: Tiling) -> Size {
  claim result == 0 or allows(self, tiling, result)
  claim every unit: Size { unit <= result or not allows(self, tiling, unit) }

  if @is_exact { @exact_unit(tiling) } else { @longest / max(tiling.width, tiling.height) }
}

fn Sizing.exact_unit(self, tiling: Tiling) -> Size {
  require @is_exact
  claim result == 0 or allows(self, tiling, result)
  claim every unit: Size { unit <= result or not allows(self, tiling, unit) }

  (across, down) = @exact_extent(tiling)
  on_fabric = (@fabric_width - 2 * @allowance) / tiling.largest_side()
  on_quilt = min(across / tiling.width, down / tiling.height)

  prove every unit: Size {
    if allows(self, tiling, unit) { unit <= on_quilt }
  }

  for unit in reverse 1..=min(on_fabric, on_quilt) {
    if @can_fill(across - unit * tiling.width) and @can_fill(down - unit * tiling.height) {
      return unit
    }
  }

  0
}

spec fn allows(sizing: Sizing, tiling: Tiling, unit: Size) -> Bool {
  (long, short) = (max(tiling.width, tiling.height), min(tiling.width, tiling.height))
  if not sizing.is_exact { return unit * long <= sizing.longest }

  along = max(sizing.width, sizing.length) - unit * long
  beside = min(sizing.width, sizing.length) - unit * short
  (along == 0 or along >= 2 * sizing.smallest)
    and (beside == 0 or beside >= 2 * sizing.smallest)
    and every square in tiling.squares {
      square.side * unit + 2 * sizing.allowance <= sizing.fabric_width
    }
}

// Whether this much room takes no borders, or two that are wide enough to sew.
fn Sizing.can_fill(self, room: Int) -> Bool { room == 0 or room >= 2 * @smallest }

// The greater measure runs along the tiling's longer side, or down if it's square.
fn Sizing.exact_extent(self, tiling: Tiling) -> (Size, Size) {
  (greater, lesser) = (max(@width, @length), min(@width, @length))
  if tiling.width > tiling.height { (greater, lesser) } else { (lesser, greater) }
}

pub fn Sizing.can_sew(self, tiling: Tiling) -> Bool {
  claim result == every square in tiling.squares { square.side * @unit(tiling) >= @smallest }

  unit = @unit(tiling)
  not tiling.squares.any(square => square.side * unit < @smallest)
}

// The least `longest` at which the tiling could be sewn.
pub fn Sizing.length_needed(self, tiling: Tiling) -> Int {
  require not @is_exact
  claim @can_sew(tiling) == (@longest >= result)

  @smallest.ceil_div(tiling.smallest_side()) * max(tiling.width, tiling.height)
}

// The finished quilt's size in marks, borders and all, across and then down.
pub fn Sizing.extent(self, tiling: Tiling) -> (Size, Size) {
  claim if @is_exact { result == (@width, @length) or result == (@length, @width) }
  claim if tiling.width > tiling.height { result.0 >= result.1 } else { result.0 <= result.1 }

  if @is_exact { return @exact_extent(tiling) }
  unit = @unit(tiling)
  (tiling.width * unit, tiling.height * unit)
}

// Such as "66 × 64 in".
pub fn Sizing.finished_size(self, tiling: Tiling) -> Text {
  (across, down) = @extent(tiling)
  @ruler.dimensions(across, down)
}
