// The warning when a quilt can't be sewn at its size, with what to change.
import ../rules/remedy { remedy }
import ../rules/sizing { Sizing }
import ../state/bench
import ../state/preferences

// Offspring can always be sewn, but the sizes may have changed since this one was picked.
pub view TooFineWarning() {
  live sizing = preferences.sizing

  if not @sizing.can_sew(bench.layout.tiling) {
    <div class="too-fine" role="alert">
      <p>
        "At this size, a piece of your quilt would be under {@sizing.ruler.length(@sizing.smallest)}, or too fine for the ruler."
      </p>
      match remedy(@sizing, bench.layout.tiling) {
        :longer(longest) => {
          <button on.click={preferences.set_measure(:longest, longest)}>
            "Allow {@sizing.ruler.length(longest)}"
          </button>
        }
        :resized(other) => {
          <button on.click={preferences.use_sizing(other)}>{offer(@sizing, other)}</button>
        }
        :smaller_pieces => {
          <p>"No size here is large enough. Allow smaller pieces, or pick another layout."</p>
        }
        :centimeters => {
          <p>"No size in inches will do. Switch to centimeters, or pick another layout."</p>
        }
        :another_layout => <p>"No size here will do. Pick another layout."</p>
      }
    </div>
  }
}

// Names just what would change.
fn offer(now: Sizing, other: Sizing) -> Text {
  size = "{now.ruler.number(other.width)} by {now.ruler.length(other.length)}"
  cloth = "{now.ruler.length(other.fabric_width)} fabric"
  if other.fabric_width == now.fabric_width { return "Make it {size}" }
  if other.width == now.width and other.length == now.length { return "Use {cloth}" }
  "Make it {size}, with {cloth}"
}
