// Shows the hidden network, and the sums that give the squares their sizes.
import ../rules/junction { Junction, junctions }
import ../state/bench
import ../state/preferences
import ./frame { UnitFrame }
import ./shapes { BandRect }

live found = junctions(bench.layout)

// Drawn over the quilt: a bar along each junction, and a wire down each square.
pub view Wiring() {
  live tiling = bench.layout.tiling
  live squares_frame = UnitFrame.of_squares(@tiling, preferences.sizing)

  <g class="wiring" aria-hidden="true">
    <BandRect class="dusk" band={@squares_frame.outline}/>
    for at, square in @tiling.squares key at {
      patch = @squares_frame.patch(square)
      down = "M{patch.center_x()} {patch.top}v{patch.side}"
      thickness = 3.0 + patch.side / 36.0
      <path class="wire" d={down} stroke-width={thickness}/>
      <path class="current" d={down} stroke-width={thickness * 0.6}/>
    }
    for at, it in @found key at {
      (left, right) = (@squares_frame.x(it.left), @squares_frame.x(it.right))
      y = @squares_frame.y(it.depth)
      <line
        class="bar"
        x1={left + 5.0}
        x2={right - 5.0}
        y1={y}
        y2={y}
        stroke="hsl({hue(at)} 85% 66%)"
      />
    }
  </g>
}

pub view CircuitPanel() {
  <header>
    <hgroup>
      <h2>"The hidden circuit"</h2>
      <p>"Four Cambridge students found this trick in the 1930s."</p>
    </hgroup>
  </header>
  <p>
    "Each horizontal seam is a junction, and each square is a wire of equal resistance. Put one volt across the quilt from top to bottom, and the current in each wire gives its square's side."
  </p>
  <p>
    "Whatever flows into a junction has to flow out. So the squares above each seam are exactly as wide as those below it, and everything fits."
  </p>
  <ol class="junctions" aria-label="Junctions, from the top">
    for at, it in @found key at {
      <li>
        <svg width="30" height="10" aria-hidden="true">
          <rect width="30" height="10" rx="5" fill="hsl({hue(at)} 85% 66%)"/>
        </svg>
        <span class="balance">{balance(it)}</span>
        <span class="voltage muted">"{it.voltage.text()} volt"</span>
      </li>
    }
  </ol>
  <p class="muted">
    "An offspring is this network after a few mutations: a wire added or cut, a junction split or merged, or the battery moved. Its voltages are solved as exact fractions, and then scaled up until every side is a whole number."
  </p>
}

// Runs from red at the top to violet at the bottom.
fn hue(at: Int) -> Int { at * 320 / @found.size }

fn balance(it: Junction) -> Text {
  if it.arriving.is_empty() {
    return "{it.leaving.sum()} from the battery = {added(it.leaving)}"
  }

  if it.leaving.is_empty() {
    return "{added(it.arriving)} = {it.arriving.sum()} to the battery"
  }

  "{added(it.arriving)} = {added(it.leaving)}"
}

fn added(currents: [Size]) -> Text { currents.map(current => "{current}").join(" + ") }
