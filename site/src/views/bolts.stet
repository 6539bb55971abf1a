// How much of each fabric to buy, with a diagram of where its pieces are cut from.
import ../rules/cutting { Piece }
import ../rules/fabric { Stash }
import ../rules/part { Part }
import ../rules/sizing { Sizing }
import ../rules/yardage { Yardage, yardages }
import ./diagram { Diagram }
import ./lettering { Leaders }
import ./runs { RunLabel }
import ./shapes { BandRect, Patch, PatchRect }

pub view Bolts(pieces: [Piece], parts: [Part], stash: Stash, sizing: Sizing) {
  live ruler = sizing.ruler

  <p class="muted">
    "For fabric that's {@ruler.length(sizing.fabric_width)} wide between the selvages. Add a little for shrinkage. Backing and binding are extra, and are listed under Finishing."
  </p>
  <ul class="bolts">
    for needed in yardages(pieces, parts, sizing.fabric_width) key needed.slot {
      <li>
        <p>
          <span>{fabric.title(stash, needed.slot)}</span> " " <b>{@ruler.to_buy(needed.length)}</b>
        </p>
        <Bolt needed={needed} sizing={sizing}/>
        if not needed.strips.is_empty() {
          <small class="muted">
            "{@ruler.length(needed.squares_length)} for squares, and {@ruler.length(needed.length - needed.squares_length)} for borders."
          </small>
        }
        if needed.width > sizing.fabric_width {
          <small class="danger">
            "Needs wide fabric, of at least {@ruler.length(needed.width)}."
          </small>
        }
      </li>
    }
  </ul>
}

view Bolt(needed: Yardage, sizing: Sizing) {
  live diagram = Diagram(needed)
  live bounds = @diagram.bounds()
  live cloth = @diagram.frame.outline
  live allowance = @diagram.frame.length(sizing.allowance)
  live names = needed.cuts.map(cut => cut.piece.letter) + needed.strips.map(it => it.part.name())

  <svg
    viewBox="{@bounds.left} {@bounds.top} {@bounds.width} {@bounds.height}"
    role="img"
    aria-label="Where to cut {@names.join(", ")}"
  >
    <rect class="spare" width={@cloth.width} height={@cloth.height}/>
    for at, strip in @diagram.strips key at {
      <BandRect class="cut-edge part" band={strip} fill="url(#pale-{needed.slot})"/>
      <BandRect class="seam part" band={strip.inset(@allowance)}/>
    }
    for at, cut in needed.cuts key cut.piece.letter {
      square = @diagram.squares[at]
      <g>
        <PatchRect class="cut-edge" patch={square} fill="url(#pale-{needed.slot})"/>
        <PatchRect class="seam" patch={square.inset(@allowance)}/>
        <Label name={cut.piece.letter} place={@diagram.letters[at]}/>
      </g>
    }
    for label in @diagram.strip_labels key label.name {
      <Label name={label.name} place={label.place}/>
    }
    for at, run in @diagram.thin_runs key at { <RunLabel run={run} edge={@cloth.width}/> }
    <Leaders pieces={@diagram.squares} labels={@diagram.letters}/>
  </svg>
}

view Label(name: Str, place: Patch) {
  <text x={place.center_x()} y={place.center_y()} font-size={lettering.font_size(name, place)}>
    {name}
  </text>
}
