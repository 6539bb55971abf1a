// Names the strips on a fabric that are too thin to hold a name. Each run of neighbors has one
// bracket and one label, beside the cloth, so that nothing is drawn over another strip.
import ../rules/part { Part }
import ./shapes { Band }

// A strip's own label is never smaller than this, so a thinner strip can't have one.
pub const least_label_side = 40.0

const font_size = 42.0
const line_height = 48.0

// How far from the cloth a bracket's back is, and its label.
const to_bracket = 16.0
const to_label = 46.0

// The label has a line for each border, from the top down, and starts at `label_top`.
pub data Run { first: Band, last: Band, lines: List<Text>, label_top: F64 }

pub fn is_thin(strip: Band) -> Bool { min(strip.width, strip.height) < least_label_side }

// `strips` has the place of each part on the cloth.
pub fn find(parts: [Part], strips: [Band]) -> List<Run> {
  var found = List<Run>(), start = 0, free_from = 0.0
  for at, strip in strips {
    if not is_thin(strip) {
      start = at + 1
      continue
    }

    if strips.get(at + 1) is some(next) and is_thin(next) { continue }

    // A label is level with its run, unless the one before is in the way.
    lines = name_lines(parts[start..at + 1])
    level = (strips[start].top + strip.bottom() - F64(lines.size) * line_height) / 2.0
    run = Run { first: strips[start], last: strip, lines, label_top: max(level, free_from) }
    free_from = run.label_bottom() + line_height / 2.0
    found.push(run)
  }

  found
}

// Such as "T1–T3" and "B1–B3".
fn name_lines(parts: [Part]) -> List<Text> {
  Set.of(parts.map(it => it.border_name())).keys().map(border => {
    names = parts.filter(it => it.border_name() == border).map(it => it.name())
    if names.size == 1 { names[0] } else { "{names[0]}–{names[names.size - 1]}" }
  })
}

fn Run.label_bottom(self) -> F64 { @label_top + F64(@lines.size) * line_height }

// How much room the labels need beside the cloth.
pub fn margin(runs: [Run]) -> F64 {
  longest = runs.flat_map(run => run.lines.map(it => it.char_count())).max() else return 0.0
  to_label + F64(longest) * 0.6 * font_size
}

// How far down the labels reach.
pub fn depth(runs: [Run]) -> F64 { runs.last()?.label_bottom() else 0.0 }

// `edge` is the cloth's right edge.
pub view RunLabel(run: Run, edge: F64) {
  (top, bottom, back, left) = (run.first.top, run.last.bottom(), edge + to_bracket, edge + to_label)
  middle = (top + bottom) / 2.0
  nearest = middle.clamp(run.label_top + line_height / 2.0, run.label_bottom() - line_height / 2.0)

  <g class="run">
    <path class="bracket" d="M {run.first.width} {top} H {back} V {bottom} H {run.last.width}"/>
    <line x1={back} y1={middle} x2={left - 6.0} y2={nearest}/>
    for at, line in run.lines key at {
      <text x={left} y={run.label_top + (F64(at) + 0.5) * line_height} font-size={font_size}>
        {line}
      </text>
    }
  </g>
}
