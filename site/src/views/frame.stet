// Fits a quilt or a length of fabric into a drawing of a set size. Prints, stitches and labels then
// come out the same size whatever the quilt's own numbers are.
import ../rules/border
import ../rules/sizing { Sizing }
import ../rules/square { Square }
import ../rules/tiling { Tiling }
import ./shapes { Band, Patch }
import ../rules/rectangle { Rectangle }

// A quilt is drawn in the middle of a square with this side, and a fabric is drawn this wide.
pub const quilt_span = 1000.0
const fabric_span = 600.0

// Places what's measured in a ruler's marks. `zoom` is how long one mark is drawn.
pub type MarkFrame { pub readonly outline: Band, zoom: F64 }

// Places what's measured in the layout's units. `zoom` is how long one unit is drawn.
pub type UnitFrame { pub readonly outline: Band, zoom: F64 }

// The whole quilt, borders and all. One that can't be sewn has neither a size nor borders, so it's
// drawn as if each unit were one mark.
pub fn MarkFrame.of_quilt(tiling: Tiling, sizing: Sizing) -> MarkFrame {
  (across, down) = if sizing.can_sew(tiling) {
    sizing.extent(tiling)
  } else {
    (tiling.width, tiling.height)
  }

  (outline, zoom) = centered(across, down)
  MarkFrame { outline, zoom }
}

pub fn MarkFrame.of_fabric(width: Size, length: Size) -> MarkFrame {
  zoom = fabric_span / F64(width)
  outline = Band { left: 0.0, top: 0.0, width: fabric_span, height: F64(length) * zoom }
  MarkFrame { outline, zoom }
}

// The quilt's squares, inside any borders.
pub fn UnitFrame.of_squares(tiling: Tiling, sizing: Sizing) -> UnitFrame {
  if sizing.is_exact and sizing.can_sew(tiling) {
    middle = MarkFrame.of_quilt(tiling, sizing).band(border.middle(tiling, sizing))
    return UnitFrame { outline: middle, zoom: middle.width / F64(tiling.width) }
  }

  (outline, zoom) = centered(tiling.width, tiling.height)
  UnitFrame { outline, zoom }
}

// The outline and the zoom at which a rectangle's longer side spans a quilt's drawing.
fn centered(across: Size, down: Size) -> (Band, F64) {
  zoom = quilt_span / F64(max(across, down))
  (width, height) = (F64(across) * zoom, F64(down) * zoom)
  (left, top) = ((quilt_span - width) / 2.0, (quilt_span - height) / 2.0)
  (Band { left, top, width, height }, zoom)
}

pub fn MarkFrame.length(self, marks: Int) -> F64 { F64(marks) * @zoom }

pub fn MarkFrame.band(self, place: Rectangle) -> Band {
  Band {
    left: @outline.left + @length(place.left),
    top: @outline.top + @length(place.top),
    width: @length(place.width),
    height: @length(place.height),
  }
}

pub fn MarkFrame.patch(self, place: Square) -> Patch {
  Patch {
    left: @outline.left + @length(place.left),
    top: @outline.top + @length(place.top),
    side: @length(place.side),
  }
}

pub fn UnitFrame.x(self, units: Int) -> F64 { @outline.left + F64(units) * @zoom }

pub fn UnitFrame.y(self, units: Int) -> F64 { @outline.top + F64(units) * @zoom }

pub fn UnitFrame.patch(self, square: Square) -> Patch {
  Patch { left: @x(square.left), top: @y(square.top), side: F64(square.side) * @zoom }
}
