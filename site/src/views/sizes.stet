// The controls for a quilt's size.
import ../rules/fabric
import ../rules/measure { Measure }
import ../rules/ruler { Ruler }
import ../state/preferences
import ../state/stash

pub view SizeControls() {
  live sizes = preferences.sizes

  <div class="sizes" role="group" aria-label="Size">
    <label class="exact">
      <input
        type="checkbox"
        role="switch"
        checked={@sizes.is_exact}
        on.change={preferences.set_exact(checked)}
      />
      "Exact size"
    </label>
    if @sizes.is_exact {
      <LengthControl length={:width} class="starts-row"/>
      <LengthControl length={:length}/>
      <label>
        "Border fabric"
        <select value={@sizes.border_slot} on.change={preferences.set_border_fabric(value)}>
          <FabricOptions/>
        </select>
      </label>
      <label>
        "Inner border"
        <select value={@sizes.inner_slot} on.change={preferences.set_inner_border(value)}>
          <option value="">"None"</option>
          <FabricOptions/>
        </select>
      </label>
    } else {
      <LengthControl length={:longest}/>
    }
    <LengthControl length={:smallest} class="starts-row"/>
    <LengthControl length={:allowance}/>
    <LengthControl length={:fabric_width}/>
    <label>
      "Units"
      <select value={@sizes.ruler} on.change={preferences.use_ruler(value)}>
        for choice in Ruler.all { <option value={choice.name}>{choice.label}</option> }
      </select>
    </label>
  </div>
}

view FabricOptions() {
  for slot in 0..fabric.count {
    <option value={slot}>{fabric.title(stash.fabrics, slot)}</option>
  }
}

view LengthControl(length: Measure, ...label) {
  live ruler = preferences.sizes.ruler

  <label ...>
    {length.label}
    <select
      value={length.in_sizing(preferences.sizes)}
      on.change={preferences.set_length(length, value)}
    >
      for marks in length.choices(@ruler) {
        <option value={marks}>{@ruler.length(marks)}</option>
      }
    </select>
  </label>
}
