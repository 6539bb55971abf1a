// A quilt as it would look when it's sewn and bound.
import ../rules/border
import ../rules/fabric { Stash }
import ../rules/quilt { Quilt }
import ../rules/sizing { Sizing }
import ../rules/tiling { Tiling }
import ./frame { BandRect, Frame, PatchRect }
import ./prints

const binding = 11.0

// The children are drawn over the quilt.
pub view Picture(quilt: Quilt, sizing: Sizing, children: view(), ...svg) {
  live frame = Frame(quilt.layout.tiling, sizing)
  live whole = Frame.whole(quilt.layout.tiling, sizing)

  <svg class="picture" viewBox="-14 -14 1028 1028" ...>
    <rect
      class="binding"
      x={@whole.left - binding}
      y={@whole.top - binding}
      width={@whole.width + 2.0 * binding}
      height={@whole.height + 2.0 * binding}
      rx="8"
    />
    for part in border.parts(quilt.layout.tiling, sizing) key part.name() {
      <BandRect class="part" band={@whole.band(part.place)} fill="url(#fabric-{part.slot})"/>
    }
    // A square is known by its wire, so it glides to its new place when the network changes.
    for at, square in quilt.layout.tiling.squares key quilt.layout.network.wires[at].id {
      patch = @frame.patch(square)
      <g>
        <PatchRect class="cloth" patch={patch} fill="url(#fabric-{quilt.slots[at]})"/>
        <PatchRect class="puff" patch={patch} fill="url(#puff)"/>
        <PatchRect class="stitches" patch={patch.inset(min(11.0, patch.side / 8.0))}/>
      </g>
    }
    children()
  </svg>
}

// Writes each square's side on it, as a whole number.
pub view SideLabels(quilt: Quilt, stash: Stash, sizing: Sizing) {
  live frame = Frame(quilt.layout.tiling, sizing)

  <g class="sides" aria-hidden="true">
    for at, square in quilt.layout.tiling.squares key at {
      patch = @frame.patch(square)
      color = stash[quilt.slots[at]].color
      digits = F64("{square.side}".size)
      <text
        x={patch.center_x()}
        y={patch.center_y()}
        font-size={min(20.0 + patch.side / 9.0, patch.side * 1.5 / (digits + 1.0))}
        fill="{prints.ink_on(color)}"
        stroke="{color}"
      >
        "{square.side}"
      </text>
    }
  </g>
}

// The only place where the page calls a layout all different.
pub view Caption(tiling: Tiling, sizing: Sizing) {
  <span class="caption">
    <span class="count">{tiling.squares.size.with_noun("square", "squares")}</span>
    if sizing.can_sew(tiling) {
      <span class="size">{sizing.finished_size(tiling)}</span>
    } else {
      <span class="size danger">"Too fine to sew"</span>
    }
    if tiling.is_all_different() { <span class="all-different">"All different"</span> }
  </span>
}

// What a screen reader says in place of the picture.
pub fn description(tiling: Tiling) -> Text {
  sides = tiling.squares.map(it => it.side).sorted().reversed().map(side => "{side}").join(", ")
  "A rectangle of {tiling.width} by {tiling.height}, in squares of {sides}"
}
