// The quilt that's being worked on, at full size.
import icons { Icon }
import ../state/bench
import ../state/preferences
import ./picture { Caption, Picture }
import ./shelf { Heart }

// The children are drawn over the quilt.
pub view Stage(children: view()) {
  <section class="stage" aria-label="Your quilt">
    <Picture
      quilt={bench.current}
      sizing={preferences.sizing}
      role="group"
      aria-label={picture.description(bench.layout.tiling)}
    >
      children()
    </Picture>
    <footer>
      <div class="tools">
        <button
          class="ghost icon"
          aria-label="Undo"
          data-tip="Undo"
          disabled={not bench.can_go_back}
          on.click={bench.go_back()}
        >
          <Icon name={icons.undo_2}/>
        </button>
        <button
          class="ghost icon"
          aria-label="Redo"
          data-tip="Redo"
          disabled={not bench.can_go_forward}
          on.click={bench.go_forward()}
        >
          <Icon name={icons.redo_2}/>
        </button>
      </div>
      <p aria-live="polite"><Caption tiling={bench.layout.tiling} sizing={preferences.sizing}/></p>
      <Heart quilt={bench.current} name="this quilt" is_on_corner={false}/>
    </footer>
  </section>
}
