// How much of each fabric to buy, with a diagram of where its pieces are cut from.
import ../rules/border { Area, Part }
import ../rules/cutting { Piece }
import ../rules/fabric { Stash }
import ../rules/sizing { Sizing }
import ../rules/yardage { Yardage, yardages }
import ./frame { MarkFrame }
import ./lettering { Leaders }
import ./runs { RunLabel }
import ./shapes { Band, BandRect, PatchRect }

const least_letter = 30.0

pub view Bolts(pieces: [Piece], parts: [Part], stash: Stash, sizing: Sizing) {
  live ruler = sizing.ruler

  <p class="muted">
    "For fabric that's {@ruler.length(sizing.fabric_width)} wide between the selvages. Add a little for shrinkage. Backing and binding are extra, and are listed under Finishing."
  </p>
  <ul class="bolts">
    for needed in yardages(pieces, parts, sizing.fabric_width) key needed.slot {
      <li>
        <p>
          <span>{fabric.title(stash, needed.slot)}</span> " " <b>{@ruler.to_buy(needed.length)}</b>
        </p>
        <Bolt needed={needed} sizing={sizing}/>
        if not needed.strips.is_empty() {
          <small class="muted">
            "{@ruler.length(needed.squares_length)} for squares, and {@ruler.length(needed.length - needed.squares_length)} for borders."
          </small>
        }
        if needed.width > sizing.fabric_width {
          <small class="danger">
            "Needs wide fabric, of at least {@ruler.length(needed.width)}."
          </small>
        }
      </li>
    }
  </ul>
}

view Bolt(needed: Yardage, sizing: Sizing) {
  live frame = MarkFrame.of_fabric(needed.width, needed.length)
  live cloth = @frame.outline
  live names = needed.cuts.map(cut => cut.piece.letter) + needed.strips.map(it => it.part.name())
  live patches = needed.cuts.map(cut => @frame.patch(cut.place))
  live bands = needed.strips.map(it => @frame.band(Area {
    left: 0,
    top: it.top,
    width: it.part.cut_length,
    height: it.part.cut_width,
  }))

  live thin_runs = runs.find(needed.strips.map(it => it.part), @bands)

  // A square's letter keeps off the strips. It may stand above the cloth instead, since a line from
  // below would cross them.
  live headroom = if @bands.is_empty() { 0.0 } else { 2.0 * least_letter }
  live with_headroom = Band { ..@cloth, top: -@headroom, height: @cloth.height + @headroom }
  live rows = @bands.map(band => Band { ..band, width: @cloth.width })
  live sides = @patches.map(it => (it.side * 0.6).clamp(least_letter, 52.0))
  live labels = lettering.places(@patches, @rows, @with_headroom, @sides)

  live top = min(0.0, @labels.map(it => it.top).min() else 0.0)
  live bottom = max(lettering.height(@cloth, @labels), runs.depth(@thin_runs))

  <svg
    viewBox="0 {@top} {@cloth.width + runs.margin(@thin_runs)} {@bottom - @top}"
    role="img"
    aria-label="Where to cut {@names.join(", ")}"
  >
    <rect class="spare" width={@cloth.width} height={@cloth.height}/>
    for at, band in @bands key at {
      <BandRect class="cut-edge part" band={band} fill="url(#pale-{needed.slot})"/>
      <BandRect class="seam part" band={band.inset(@frame.length(sizing.allowance))}/>
    }
    for at, cut in needed.cuts key cut.piece.letter {
      (patch, label) = (@patches[at], @labels[at])
      <g>
        <PatchRect class="cut-edge" patch={patch} fill="url(#pale-{needed.slot})"/>
        <PatchRect class="seam" patch={patch.inset(@frame.length(sizing.allowance))}/>
        <text x={label.center_x()} y={label.center_y()} font-size={label.side}>
          {cut.piece.letter}
        </text>
      </g>
    }
    for at, strip in needed.strips key strip.part.name() {
      if runs.is_thin(@bands[at]) { continue }
      (name, spot) = (strip.part.name(), @bands[at].spot())
      label = spot.resized((spot.side * 0.8).clamp(40.0, 70.0))
      <text
        x={label.center_x()}
        y={label.center_y()}
        font-size={label.side * lettering.name_size(name)}
      >
        {name}
      </text>
    }
    for at, run in @thin_runs key at { <RunLabel run={run} edge={@cloth.width}/> }
    <Leaders pieces={@patches} labels={@labels}/>
  </svg>
}
