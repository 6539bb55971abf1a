// The pattern that's printed, and the panel beside it.
import icons { Icon }
import ../rules/border
import ../rules/cutting
import ../state/bench
import ../state/preferences
import ../state/stash
import ./bolts { Bolts }
import ./cutting_list { BorderList, CuttingList }
import ./finishing_list { FinishingList }
import ./picture { Caption, Picture }
import ./plan { CornerDetail, ScalePlan }
import ./sewing_order { SewingOrder }
import ./size_controls { SizeControls }

live pieces = cutting.pieces(bench.current, preferences.sizing)
live parts = border.parts(bench.layout.tiling, preferences.sizing)

// This is drawn even while it's off the screen, so the browser's own Print always gets the pattern.
pub view Sheet(is_on_screen: Bool) {
  <article class="pattern light" class.paper-only={not is_on_screen}>
    <header>
      <h2>"Quilt of Unequal Squares"</h2>
      <Caption tiling={bench.layout.tiling} sizing={preferences.sizing}/>
    </header>
    if @pieces is some(pieces) {
      <ScalePlan
        tiling={bench.layout.tiling}
        pieces={pieces}
        parts={@parts}
        sizing={preferences.sizing}
      />
      <CornerDetail sizing={preferences.sizing}/>
      <section>
        <h3>"Cutting list"</h3>
        <CuttingList pieces={pieces} stash={stash.fabrics} ruler={preferences.sizing.ruler}/>
        if not @parts.is_empty() {
          <BorderList parts={@parts} stash={stash.fabrics} ruler={preferences.sizing.ruler}/>
        }
      </section>
      <section>
        <h3>"Fabric to buy"</h3>
        <Bolts pieces={pieces} parts={@parts} stash={stash.fabrics} sizing={preferences.sizing}/>
      </section>
      <section>
        <h3>"Sewing order"</h3>
        <SewingOrder pieces={pieces} parts={@parts}/>
      </section>
      <section>
        <h3>"Finishing"</h3>
        <FinishingList tiling={bench.layout.tiling} sizing={preferences.sizing}/>
      </section>
    } else {
      <p class="empty">"There's no plan, since this quilt can't be sewn at this size."</p>
    }
  </article>
}

pub view PrintPanel() {
  <header>
    <hgroup>
      <h2>"Print the pattern"</h2>
      <p>"Set the size, and the plan follows."</p>
    </hgroup>
    <button class="primary" disabled={@pieces is none} on.click={Window.print()}>
      <Icon name={icons.printer}/>"Print"
    </button>
  </header>
  <SizeControls/>
  if @pieces is not none {
    (tiling, sizing) = (bench.layout.tiling, preferences.sizing)
    <p class="unit muted">
      "This layout is {tiling.width} by {tiling.height} units, and each unit is {sizing.ruler.length(sizing.unit(tiling))}. That's the largest that fits with every cut on a mark of your ruler, so no piece is rounded."
      if sizing.is_exact {
        " Each square also has to fit your fabric's width, and no border can be under your smallest piece."
      }
    </p>
  }
  <div class="preview">
    <Picture quilt={bench.current} sizing={preferences.sizing} aria-hidden="true"/>
  </div>
}
