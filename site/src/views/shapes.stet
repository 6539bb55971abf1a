// The shapes in a drawing, in that drawing's own coordinates.

// A square or a label, as it's drawn.
pub data Patch { left: F64, top: F64, side: F64 }

// Any rectangle as it's drawn, such as a part of a border.
pub data Band { left: F64, top: F64, width: F64, height: F64 }

pub fn Patch.center_x(self) -> F64 { @left + @side / 2.0 }

pub fn Patch.center_y(self) -> F64 { @top + @side / 2.0 }

pub fn Patch.inset(self, margin: F64) -> Patch {
  Patch { left: @left + margin, top: @top + margin, side: @side - 2.0 * margin }
}

pub fn Patch.resized(self, side: F64) -> Patch {
  Patch { left: @center_x() - side / 2.0, top: @center_y() - side / 2.0, side }
}

// The space between the two, across or down. It's negative if they overlap.
pub fn Patch.gap_to(self, other: Patch) -> F64 {
  apart = max((@center_x() - other.center_x()).abs(), (@center_y() - other.center_y()).abs())
  apart - (@side + other.side) / 2.0
}

pub fn Band.bottom(self) -> F64 { @top + @height }

pub fn Band.inset(self, margin: F64) -> Band {
  Band {
    left: @left + margin,
    top: @top + margin,
    width: @width - 2.0 * margin,
    height: @height - 2.0 * margin,
  }
}

pub fn Band.overlaps(self, patch: Patch) -> Bool {
  @left < patch.left + patch.side
    and patch.left < @left + @width
    and @top < patch.top + patch.side
    and patch.top < @top + @height
}

// The largest square that fits in the band. `along` runs from 0 at its start to 1 at its end.
pub fn Band.spot(self, along: F64 = 0.5) -> Patch {
  side = min(@width, @height)
  Patch { left: @left + (@width - side) * along, top: @top + (@height - side) * along, side }
}

pub view PatchRect(patch: Patch, ...rect) {
  <rect x={patch.left} y={patch.top} width={patch.side} height={patch.side} .../>
}

pub view BandRect(band: Band, ...rect) {
  <rect x={band.left} y={band.top} width={band.width} height={band.height} .../>
}
