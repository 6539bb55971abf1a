// Fits a tiling into the middle of a drawing that's 1000 units on a side. Prints, stitches and
// labels then come out the same size whatever the tiling's own numbers are.
import ../rules/square { Square }
import ../rules/tiling { Tiling }

const extent = 1000.0

pub data Frame { left: F64, top: F64, width: F64, height: F64, zoom: F64 }

// A square as it's drawn.
pub data Patch { left: F64, top: F64, side: F64 }

pub fn Frame.new(tiling: Tiling) -> Frame {
  zoom = extent / F64(max(tiling.width, tiling.height))
  (width, height) = (F64(tiling.width) * zoom, F64(tiling.height) * zoom)
  Frame { left: (extent - width) / 2.0, top: (extent - height) / 2.0, width, height, zoom }
}

pub fn Frame.x(self, offset: Int) -> F64 { @left + F64(offset) * @zoom }

pub fn Frame.y(self, depth: Int) -> F64 { @top + F64(depth) * @zoom }

pub fn Frame.patch(self, square: Square) -> Patch {
  Patch { left: @x(square.left), top: @y(square.top), side: F64(square.side) * @zoom }
}

pub fn Patch.center_x(self) -> F64 { @left + @side / 2.0 }

pub fn Patch.center_y(self) -> F64 { @top + @side / 2.0 }

pub fn Patch.inset(self, margin: F64) -> Patch {
  Patch { left: @left + margin, top: @top + margin, side: @side - 2.0 * margin }
}

pub fn Patch.resized(self, side: F64) -> Patch {
  Patch { left: @center_x() - side / 2.0, top: @center_y() - side / 2.0, side }
}

// The space between the two, across or down. It's negative if they overlap.
pub fn Patch.gap_to(self, other: Patch) -> F64 {
  apart = max((@center_x() - other.center_x()).abs(), (@center_y() - other.center_y()).abs())
  apart - (@side + other.side) / 2.0
}

pub view PatchRect(patch: Patch, ...rect) {
  <rect x={patch.left} y={patch.top} width={patch.side} height={patch.side} .../>
}
