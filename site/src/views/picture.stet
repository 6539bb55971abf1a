// A quilt as it would look when it's sewn and bound.
import ../rules/border
import ../rules/fabric { Stash }
import ../rules/quilt { Quilt }
import ../rules/sizing { Sizing }
import ../rules/tiling { Tiling }
import ./frame { MarkFrame, UnitFrame, quilt_span }
import ./prints
import ./shapes { BandRect, PatchRect }

// How wide the binding is drawn, and the room that's left for it around the quilt.
const binding = 11.0
const margin = 14.0
const full_span = quilt_span + 2.0 * margin

// The children are drawn over the quilt.
pub view Picture(quilt: Quilt, sizing: Sizing, children: view(), ...svg) {
  live squares_frame = UnitFrame.of_squares(quilt.layout.tiling, sizing)
  live quilt_frame = MarkFrame.of_quilt(quilt.layout.tiling, sizing)

  <svg class="picture" viewBox="{-margin} {-margin} {full_span} {full_span}" ...>
    <BandRect class="binding" band={@quilt_frame.outline.inset(-binding)} rx="8"/>
    for part in border.parts(quilt.layout.tiling, sizing) key part.name() {
      <BandRect class="part" band={@quilt_frame.band(part.place)} fill="url(#fabric-{part.slot})"/>
    }
    // A square is known by its wire, so it glides to its new place when the network changes.
    for at, square in quilt.layout.tiling.squares key quilt.layout.network.wires[at].id {
      patch = @squares_frame.patch(square)
      <g>
        <PatchRect class="cloth" patch={patch} fill="url(#fabric-{quilt.slots[at]})"/>
        <PatchRect class="puff" patch={patch} fill="url(#puff)"/>
        <PatchRect class="stitches" patch={patch.inset(min(11.0, patch.side / 8.0))}/>
      </g>
    }
    children()
  </svg>
}

// Writes each square's side on it, as a whole number.
pub view SideLabels(quilt: Quilt, stash: Stash, sizing: Sizing) {
  live squares_frame = UnitFrame.of_squares(quilt.layout.tiling, sizing)

  <g class="sides" aria-hidden="true">
    for at, square in quilt.layout.tiling.squares key at {
      patch = @squares_frame.patch(square)
      color = stash[quilt.slots[at]].color
      digits = F64("{square.side}".size)
      <text
        x={patch.center_x()}
        y={patch.center_y()}
        font-size={min(20.0 + patch.side / 9.0, patch.side * 1.5 / (digits + 1.0))}
        fill="{prints.ink_on(color)}"
        stroke="{color}"
      >
        "{square.side}"
      </text>
    }
  </g>
}

// The only place where the page calls a layout all different.
pub view Caption(tiling: Tiling, sizing: Sizing) {
  <span class="caption">
    <span class="count">{tiling.squares.size.with_noun("square", "squares")}</span>
    if sizing.can_sew(tiling) {
      <span class="size">{sizing.finished_size(tiling)}</span>
    } else {
      <span class="size danger">"Too fine to sew"</span>
    }
    if tiling.is_all_different() { <span class="all-different">"All different"</span> }
  </span>
}

// What a screen reader says in place of the picture.
pub fn description(tiling: Tiling) -> Text {
  sides = tiling.squares.map(it => it.side).sorted().reversed().map(side => "{side}").join(", ")
  "A rectangle of {tiling.width} by {tiling.height}, in squares of {sides}"
}
