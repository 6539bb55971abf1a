// Fits a quilt into the middle of a drawing that's 1000 units on a side. Prints, stitches and
// labels then come out the same size whatever the tiling's own numbers are.
import ../rules/border { Area }
import ../rules/sizing { Sizing }
import ../rules/square { Square }
import ../rules/tiling { Tiling }

const extent = 1000.0

pub data Frame { left: F64, top: F64, width: F64, height: F64, zoom: F64 }

// A square as it's drawn.
pub data Patch { left: F64, top: F64, side: F64 }

// A part of a border as it's drawn.
pub data Band { left: F64, top: F64, width: F64, height: F64 }

// The frame of the squares, measured in the tiling's units.
pub fn Frame.new(tiling: Tiling, sizing: Sizing) -> Frame {
  if not sizing.is_exact or not sizing.can_sew(tiling) {
    return centered(tiling.width, tiling.height)
  }

  Band { left, top, width, height } =
    Frame.whole(tiling, sizing).band(border.middle(tiling, sizing))
  Frame { left, top, width, height, zoom: width / F64(tiling.width) }
}

// The frame of the squares and their borders, measured in marks. A quilt that can't be sewn has
// neither a size nor borders, so that's just its squares.
pub fn Frame.whole(tiling: Tiling, sizing: Sizing) -> Frame {
  if not sizing.can_sew(tiling) { return centered(tiling.width, tiling.height) }

  (across, down) = sizing.extent(tiling)
  centered(across, down)
}

fn centered(across: Size, down: Size) -> Frame {
  zoom = extent / F64(max(across, down))
  (width, height) = (F64(across) * zoom, F64(down) * zoom)
  Frame { left: (extent - width) / 2.0, top: (extent - height) / 2.0, width, height, zoom }
}

pub fn Frame.x(self, offset: Int) -> F64 { @left + F64(offset) * @zoom }

pub fn Frame.y(self, depth: Int) -> F64 { @top + F64(depth) * @zoom }

pub fn Frame.patch(self, square: Square) -> Patch {
  Patch { left: @x(square.left), top: @y(square.top), side: F64(square.side) * @zoom }
}

pub fn Frame.band(self, area: Area) -> Band {
  Band {
    left: @x(area.left),
    top: @y(area.top),
    width: F64(area.width) * @zoom,
    height: F64(area.height) * @zoom,
  }
}

pub fn Patch.center_x(self) -> F64 { @left + @side / 2.0 }

pub fn Patch.center_y(self) -> F64 { @top + @side / 2.0 }

pub fn Patch.inset(self, margin: F64) -> Patch {
  Patch { left: @left + margin, top: @top + margin, side: @side - 2.0 * margin }
}

pub fn Patch.resized(self, side: F64) -> Patch {
  Patch { left: @center_x() - side / 2.0, top: @center_y() - side / 2.0, side }
}

// The space between the two, across or down. It's negative if they overlap.
pub fn Patch.gap_to(self, other: Patch) -> F64 {
  apart = max((@center_x() - other.center_x()).abs(), (@center_y() - other.center_y()).abs())
  apart - (@side + other.side) / 2.0
}

pub fn Band.bottom(self) -> F64 { @top + @height }

pub fn Band.inset(self, margin: F64) -> Band {
  Band {
    left: @left + margin,
    top: @top + margin,
    width: @width - 2.0 * margin,
    height: @height - 2.0 * margin,
  }
}

pub fn Band.overlaps(self, patch: Patch) -> Bool {
  @left < patch.left + patch.side
    and patch.left < @left + @width
    and @top < patch.top + patch.side
    and patch.top < @top + @height
}

// The largest square that fits in the band. `along` runs from 0 at its start to 1 at its end.
pub fn Band.spot(self, along: F64 = 0.5) -> Patch {
  side = min(@width, @height)
  Patch { left: @left + (@width - side) * along, top: @top + (@height - side) * along, side }
}

pub view PatchRect(patch: Patch, ...rect) {
  <rect x={patch.left} y={patch.top} width={patch.side} height={patch.side} .../>
}

pub view BandRect(band: Band, ...rect) {
  <rect x={band.left} y={band.top} width={band.width} height={band.height} .../>
}
