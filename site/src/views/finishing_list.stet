// What's needed besides the quilt's top.
import ../rules/finishing
import ../rules/sizing { Sizing }
import ../rules/tiling { Tiling }

pub view FinishingList(tiling: Tiling, sizing: Sizing) {
  ruler = sizing.ruler
  (across, down) = sizing.extent(tiling)
  (width, height) = finishing.batting(across, down, ruler)
  panels = finishing.backing(across, down, sizing)
  strips = finishing.binding(across, down, sizing)

  <dl class="finishing">
    <dt>"Batting"</dt>
    <dd><b>{ruler.dimensions(width, height)}</b></dd>
    <dt>"Backing"</dt>
    <dd>
      "{panels.count.with_noun("panel", "panels")} of {ruler.length(panels.each)}, "
      <b>{ruler.to_buy(panels.length())}</b>
    </dd>
    <dt>"Binding"</dt>
    <dd>"{strips.count.with_noun("strip", "strips")}, " <b>{ruler.to_buy(strips.length())}</b></dd>
  </dl>
  <p class="muted">
    "Cut each panel, and each {ruler.length(strips.each)} strip, across the whole width of {ruler.length(sizing.fabric_width)} fabric."
  </p>
}
