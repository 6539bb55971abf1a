// The controls for a quilt's size.
import ../rules/fabric
import ../rules/measure { Measure }
import ../rules/ruler { Ruler }
import ../state/preferences
import ../state/stash

pub view SizeControls() {
  live sizing = preferences.sizing

  <div class="sizes" role="group" aria-label="Size">
    <label class="exact">
      <input
        type="checkbox"
        role="switch"
        checked={@sizing.is_exact}
        on.change={preferences.set_exact(checked)}
      />
      "Exact size"
    </label>
    if @sizing.is_exact {
      <MeasureControl measure={:width} class="starts-row"/>
      <MeasureControl measure={:length}/>
      <label>
        "Border fabric"
        <select value={@sizing.border_slot} on.change={preferences.set_border_fabric(value)}>
          <FabricOptions/>
        </select>
      </label>
      <label>
        "Inner border"
        <select value={@sizing.inner_slot} on.change={preferences.set_inner_border(value)}>
          <option value="">"None"</option>
          <FabricOptions/>
        </select>
      </label>
    } else {
      <MeasureControl measure={:longest}/>
    }
    <MeasureControl measure={:smallest} class="starts-row"/>
    <MeasureControl measure={:allowance}/>
    <MeasureControl measure={:fabric_width}/>
    <label>
      "Units"
      <select value={@sizing.ruler} on.change={preferences.use_ruler(value)}>
        for choice in Ruler.all { <option value={choice.name}>{choice.label}</option> }
      </select>
    </label>
  </div>
}

view FabricOptions() {
  for slot in 0..fabric.count {
    <option value={slot}>{fabric.title(stash.fabrics, slot)}</option>
  }
}

view MeasureControl(measure: Measure, ...label) {
  live ruler = preferences.sizing.ruler

  <label ...>
    {measure.label}
    <select
      value={measure.in_sizing(preferences.sizing)}
      on.change={preferences.set_measure(measure, value)}
    >
      for marks in measure.choices(@ruler) {
        <option value={marks}>{@ruler.length(marks)}</option>
      }
    </select>
  </label>
}
