// Works out where everything goes in the diagram of one fabric.
import ../rules/part { Part }
import ../rules/rectangle { Rectangle }
import ../rules/yardage { Strip, Yardage }
import ./frame { MarkFrame }
import ./lettering
import ./runs { Run }
import ./shapes { Band, Patch }

const least_letter_side = 30.0

pub data StripLabel { name: Text, place: Patch }

// `squares` and `letters` are in the order of the yardage's cuts. Each strip is named either by a
// label of its own, or by its run.
pub data Diagram {
  frame: MarkFrame,
  squares: List<Patch>,
  letters: List<Patch>,
  strips: List<Band>,
  strip_labels: List<StripLabel>,
  thin_runs: List<Run>,
}

pub fn Diagram.new(needed: Yardage) -> Diagram {
  frame = MarkFrame.of_fabric(needed.width, needed.length)
  squares = needed.cuts.map(cut => frame.patch(cut.place))
  strips = needed.strips.map(strip => frame.band(place_of(strip)))
  parts = needed.strips.map(strip => strip.part)
  Diagram {
    frame,
    squares,
    letters: place_letters(squares, strips, frame.outline),
    strips,
    strip_labels: label_thick_strips(parts, strips),
    thin_runs: runs.find(parts, strips),
  }
}

// The cloth, with all the labels that stand outside it.
pub fn Diagram.bounds(self) -> Band {
  cloth = @frame.outline
  top = min(0.0, @letters.map(it => it.top).min() else 0.0)
  bottom = max(lettering.height(cloth, @letters), runs.depth(@thin_runs))
  Band { left: 0.0, top, width: cloth.width + runs.margin(@thin_runs), height: bottom - top }
}

fn place_of(strip: Strip) -> Rectangle {
  Rectangle { left: 0, top: strip.top, width: strip.part.cut_length, height: strip.part.cut_width }
}

// A square's letter keeps off the strips. It may stand above the cloth instead, since a line from
// below would cross them.
fn place_letters(squares: [Patch], strips: [Band], cloth: Band) -> List<Patch> {
  headroom = if strips.is_empty() { 0.0 } else { 2.0 * least_letter_side }
  with_headroom = Band { ..cloth, top: -headroom, height: cloth.height + headroom }
  rows = strips.map(strip => Band { ..strip, width: cloth.width })
  sides = squares.map(it => (it.side * 0.6).clamp(least_letter_side, 52.0))
  lettering.places(squares, rows, with_headroom, sides)
}

fn label_thick_strips(parts: [Part], strips: [Band]) -> List<StripLabel> {
  var labels = List<StripLabel>()
  for at, strip in strips {
    if runs.is_thin(strip) { continue }
    spot = strip.spot()
    side = (spot.side * 0.8).clamp(runs.least_label_side, 70.0)
    labels.push(StripLabel { name: parts[at].name(), place: spot.resized(side) })
  }

  labels
}
