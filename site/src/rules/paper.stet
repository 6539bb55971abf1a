// How large the plan comes out on paper.
import ./sizing { Sizing }
import ./tiling { Tiling }

// This fits between the margins of both A4 and Letter paper.
const most_microns = 170_000

// The plan's scale is 1:`reduction`, and on paper its longer side measures `microns`.
pub data PlanSize { reduction: Int, microns: Int }

pub fn plan_size(tiling: Tiling, sizing: Sizing) -> PlanSize {
  require sizing.scale(tiling) >= 1

  // The scale is true to a micron, and it's the largest that keeps the plan within 170 mm.
  spec real = finished_microns(tiling, sizing)
  claim result.reduction >= 1 and result.microns == real / result.reduction
  claim 170_000 * (result.reduction - 1) < real <= 170_000 * result.reduction

  marks = max(tiling.width, tiling.height) * sizing.scale(tiling)
  full_size = marks * sizing.ruler.microns_per_mark
  reduction = full_size.ceil_div(most_microns)
  PlanSize { reduction, microns: full_size / reduction }
}

// The finished quilt's longer side. This goes by the inch's definition, and not the ruler's table.
spec fn finished_microns(tiling: Tiling, sizing: Sizing) -> Int {
  marks = max(tiling.width, tiling.height) * sizing.scale(tiling)
  if sizing.ruler == :inches { marks * 25_400 / 8 } else { marks * 1000 }
}
