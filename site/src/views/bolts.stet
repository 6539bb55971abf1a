// How much of each fabric to buy, with a diagram of where its pieces are cut from.
import ../rules/cutting { Piece }
import ../rules/fabric { Stash }
import ../rules/sizing { Sizing }
import ../rules/yardage { Yardage, yardages }
import ./frame { Frame, PatchRect }
import ./lettering { Leaders }

pub view Bolts(pieces: [Piece], stash: Stash, sizing: Sizing) {
  live ruler = sizing.ruler

  <p class="muted">
    "For fabric that's {@ruler.length(sizing.fabric_width)} wide between the selvages. Add a little for shrinkage. Backing and binding are extra, and are listed under Finishing."
  </p>
  <ul class="bolts">
    for needed in yardages(pieces, sizing.fabric_width) key needed.slot {
      <li>
        <p>
          <span>{fabric.title(stash, needed.slot)}</span> " " <b>{@ruler.to_buy(needed.length)}</b>
        </p>
        <Bolt needed={needed} sizing={sizing}/>
        if needed.width > sizing.fabric_width {
          <small class="danger">
            "Needs wide fabric, of at least {@ruler.length(needed.width)}."
          </small>
        }
      </li>
    }
  </ul>
}

view Bolt(needed: Yardage, sizing: Sizing) {
  live zoom = 600.0 / F64(needed.width)
  live frame = Frame {
    left: 0.0,
    top: 0.0,
    width: 600.0,
    height: F64(needed.length) * @zoom,
    zoom: @zoom,
  }

  live letters = needed.cuts.map(cut => cut.piece.letter).join(", ")
  live patches = needed.cuts.map(cut => @frame.patch(cut.place))
  live labels = lettering.places(@patches, @frame, @patches.map(it => (it.side * 0.6).clamp(30.0, 52.0)))
  live height = lettering.height(@frame, @labels)

  <svg viewBox="0 0 {@frame.width} {@height}" role="img" aria-label="Where to cut {@letters}">
    <rect class="spare" width={@frame.width} height={@frame.height}/>
    for at, cut in needed.cuts key cut.piece.letter {
      (patch, label) = (@patches[at], @labels[at])
      <g>
        <PatchRect class="cut-edge" patch={patch} fill="url(#pale-{needed.slot})"/>
        <PatchRect class="seam" patch={patch.inset(F64(sizing.allowance) * @zoom)}/>
        <text x={label.center_x()} y={label.center_y()} font-size={label.side}>
          {cut.piece.letter}
        </text>
      </g>
    }
    <Leaders pieces={@patches} labels={@labels}/>
  </svg>
}
