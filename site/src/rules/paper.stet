// How large the plan comes out on paper.
import ./sizing { Sizing }
import ./tiling { Tiling }

// This fits between the margins of both A4 and Letter paper.
const most_microns = 170_000

// The plan is drawn at 1:`scale`, and on paper the finished quilt's longer side measures
// `microns`.
pub data PlanSize { scale: Int, microns: Int }

pub fn plan_size(tiling: Tiling, sizing: Sizing) -> PlanSize {
  require sizing.unit(tiling) >= 1

  // The scale is true to a micron, and it's the largest that keeps the cut edges within 170 mm.
  spec of_squares = max(tiling.width, tiling.height) * sizing.unit(tiling)
  spec long = if sizing.is_exact { max(sizing.width, sizing.length) } else { of_squares }
  spec real = in_microns(long, sizing)
  spec drawn = real + 2 * in_microns(sizing.allowance, sizing)
  claim result.scale >= 1 and result.microns == real / result.scale
  claim 170_000 * (result.scale - 1) < drawn <= 170_000 * result.scale

  (across, down) = sizing.extent(tiling)
  full_size = max(across, down) * sizing.ruler.microns_per_mark
  allowances = 2 * sizing.allowance * sizing.ruler.microns_per_mark
  scale = (full_size + allowances).ceil_div(most_microns)
  PlanSize { scale, microns: full_size / scale }
}

// This goes by the inch's definition, and not the ruler's table.
spec fn in_microns(marks: Int, sizing: Sizing) -> Int {
  if sizing.ruler == :inches { marks * 25_400 / 8 } else { marks * 1000 }
}
