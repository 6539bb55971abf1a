// The drawings on the printed plan. On paper, each is at just the scale that it states.
import ../rules/cutting { Piece }
import ../rules/paper
import ../rules/part { Part }
import ../rules/sizing { Sizing }
import ../rules/tiling { Tiling }
import ./frame { MarkFrame, UnitFrame, quilt_span }
import ./lettering { Leaders }
import ./shapes { BandRect, Patch, PatchRect }

// A label this large has room for the cut size and the fabric's number.
const full_label_side = 100.0

pub view ScalePlan(tiling: Tiling, pieces: [Piece], parts: [Part], sizing: Sizing) {
  live quilt_frame = MarkFrame.of_quilt(tiling, sizing)
  live squares_frame = UnitFrame.of_squares(tiling, sizing)
  live on_paper = paper.plan_size(tiling, sizing)
  live patches = pieces.map(piece => @squares_frame.patch(piece.square))
  live bands = parts.map(part => @quilt_frame.band(part.place))

  // An inner part is labeled near its start, away from the label of the outer one beside it.
  live spots =
    parts.map(it => @quilt_frame.band(it.place).spot(if it.ring == :inner { 0.15 } else { 0.5 }))
  live sides = @patches.map(square_label_side) + @spots.map(part_label_side)
  live thin = @bands.filter(band => part_label_side(band.spot()) > band.spot().side)
  live labels = lettering.places(@patches + @spots, @thin, @quilt_frame.outline, @sides)

  // The drawing goes a little past the cut edges on each side.
  live allowance = @quilt_frame.length(sizing.allowance)
  live margin = @allowance + 20.0
  live width = quilt_span + 2.0 * @margin
  live height = lettering.height(@quilt_frame.outline, @labels) + 2.0 * @margin
  live printed_mm = F64(@on_paper.microns) / 1000.0 * @width / quilt_span

  <figure class="scale-plan">
    <svg
      viewBox="{-@margin} {@quilt_frame.outline.top - @margin} {@width} {@height}"
      width="{@printed_mm.to_fixed(2)}mm"
      role="img"
      aria-label="The plan"
    >
      for at, piece in pieces key piece.letter {
        <PatchRect class="seam" patch={@patches[at]} fill="url(#pale-{piece.slot})"/>
      }
      for at, part in parts key part.name() {
        <BandRect class="seam part" band={@bands[at]} fill="url(#pale-{part.slot})"/>
      }
      <g>
        for at, piece in pieces key piece.letter {
          <PatchRect class="cut-edge" patch={@patches[at].inset(-@allowance)}/>
        }
        for at, part in parts key part.name() {
          <BandRect class="cut-edge part" band={@bands[at].inset(-@allowance)}/>
        }
      </g>
      <Leaders pieces={@patches + @spots} labels={@labels}/>
      for at, piece in pieces key piece.letter {
        <PieceLabel piece={piece} patch={@labels[at]} sizing={sizing}/>
      }
      for at, part in parts key part.name() {
        <PartLabel part={part} patch={@labels[pieces.size + at]} sizing={sizing}/>
      }
    </svg>
    <figcaption>
      "Scale 1:{@on_paper.scale} when printed at 100%. Heavy lines are seams, and fine lines are cut edges."
    </figcaption>
  </figure>
}

fn square_label_side(square: Patch) -> F64 {
  if square.side >= full_label_side {
    full_label_side
  } else {
    (square.side * 0.55).clamp(15.0, 34.0)
  }
}

// `spot` is the square of the part that its label is centered on.
fn part_label_side(spot: Patch) -> F64 {
  if spot.side >= full_label_side { full_label_side } else { (spot.side * 0.9).clamp(22.0, 45.0) }
}

view PieceLabel(piece: Piece, patch: Patch, sizing: Sizing) {
  <g class="label" transform="translate({patch.center_x()} {patch.center_y()})">
    if patch.side >= full_label_side {
      <text y="-22" font-size="38" font-weight="700">{piece.letter}</text>
      <text y="10" font-size="22">"cut {sizing.ruler.number(piece.cut)}"</text>
      <text y="32" font-size="16">"#{piece.slot + 1}"</text>
    } else {
      <text font-size={lettering.font_size(piece.letter, patch)} font-weight="700">
        {piece.letter}
      </text>
    }
  </g>
}

view PartLabel(part: Part, patch: Patch, sizing: Sizing) {
  <g class="label part" transform="translate({patch.center_x()} {patch.center_y()})">
    if patch.side >= full_label_side {
      <text y="-31" font-size="32" font-weight="700">{part.name()}</text>
      <text y="-2" font-size="20">"cut {sizing.ruler.number(part.cut_width)}"</text>
      <text y="19" font-size="20">"× {sizing.ruler.number(part.cut_length)}"</text>
      <text y="40" font-size="16">"#{part.slot + 1}"</text>
    } else {
      <text font-size={lettering.font_size(part.name(), patch)} font-weight="700">
        {part.name()}
      </text>
    }
  </g>
}

// The corner of a piece at its real size, drawn in millimeters.
pub view CornerDetail(sizing: Sizing) {
  live inset = F64(sizing.allowance * sizing.ruler.microns_per_mark) / 1000.0

  <figure class="corner">
    <svg viewBox="0 0 44 24" width="44mm" height="24mm" role="img" aria-label="A piece's corner">
      <rect width="44" height="24" fill="#f3e6dc"/>
      <path class="cut-edge" d="M44 0H0V24"/>
      <path class="seam" d="M44 {@inset}H{@inset}V24" fill="none"/>
      <text x={@inset + 2.0} y={@inset + 5.0} font-size="3.2">"sew on this line"</text>
    </svg>
    <figcaption>
      "Every cut size includes a seam allowance of {sizing.ruler.length(sizing.allowance)} on all four sides. This corner prints at its real size, so measure it to check your printer."
    </figcaption>
  </figure>
}
