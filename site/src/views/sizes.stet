// The controls for a quilt's size, and the warning when it's too small to sew.
import ../rules/fabric
import ../rules/measure { Measure }
import ../rules/remedy { remedy }
import ../rules/ruler { Ruler }
import ../rules/sizing { Sizing }
import ../state/bench
import ../state/preferences
import ../state/stash

pub view SizeControls() {
  live sizes = preferences.sizes

  <div class="sizes" role="group" aria-label="Size">
    <label class="exact">
      <input
        type="checkbox"
        role="switch"
        checked={@sizes.is_exact}
        on.change={preferences.set_exact(checked)}
      />
      "Exact size"
    </label>
    if @sizes.is_exact {
      <LengthControl length={:width} class="starts-row"/>
      <LengthControl length={:length}/>
      <label>
        "Border fabric"
        <select value={@sizes.border_slot} on.change={preferences.set_border_fabric(value)}>
          <FabricOptions/>
        </select>
      </label>
      <label>
        "Inner border"
        <select value={@sizes.inner_slot} on.change={preferences.set_inner_border(value)}>
          <option value="">"None"</option>
          <FabricOptions/>
        </select>
      </label>
    } else {
      <LengthControl length={:longest}/>
    }
    <LengthControl length={:smallest} class="starts-row"/>
    <LengthControl length={:allowance}/>
    <LengthControl length={:fabric_width}/>
    <label>
      "Units"
      <select value={@sizes.ruler} on.change={preferences.use_ruler(value)}>
        for choice in Ruler.all { <option value={choice.name}>{choice.label}</option> }
      </select>
    </label>
  </div>
}

view FabricOptions() {
  for slot in 0..fabric.count {
    <option value={slot}>{fabric.title(stash.fabrics, slot)}</option>
  }
}

view LengthControl(length: Measure, ...label) {
  live units = preferences.sizes.ruler

  <label ...>
    {length.label}
    <select
      value={length.in_sizing(preferences.sizes)}
      on.change={preferences.set_length(length, value)}
    >
      for marks in length.choices(@units) {
        <option value={marks}>{@units.length(marks)}</option>
      }
    </select>
  </label>
}

// Offspring can always be sewn, but the sizes may have changed since this one was picked.
pub view TooFineWarning() {
  live sizes = preferences.sizes

  if not @sizes.can_sew(bench.layout.tiling) {
    <div class="too-fine" role="alert">
      <p>
        "At this size, a piece of your quilt would be under {@sizes.ruler.length(@sizes.smallest)}, or too fine for the ruler."
      </p>
      match remedy(@sizes, bench.layout.tiling) {
        :longer(length) => {
          <button on.click={preferences.set_length(:longest, length)}>
            "Allow {@sizes.ruler.length(length)}"
          </button>
        }
        :resized(other) => {
          <button on.click={preferences.use_sizes(other)}>{offer(@sizes, other)}</button>
        }
        :smaller_pieces => {
          <p>"No size here is large enough. Allow smaller pieces, or pick another layout."</p>
        }
        :centimeters => {
          <p>"No size in inches will do. Switch to centimeters, or pick another layout."</p>
        }
        :another_layout => <p>"No size here will do. Pick another layout."</p>
      }
    </div>
  }
}

// Names just what would change.
fn offer(now: Sizing, other: Sizing) -> Text {
  size = "{now.ruler.number(other.width)} by {now.ruler.length(other.length)}"
  cloth = "{now.ruler.length(other.fabric_width)} fabric"
  if other.fabric_width == now.fabric_width { return "Make it {size}" }
  if other.width == now.width and other.length == now.length { return "Use {cloth}" }
  "Make it {size}, with {cloth}"
}
