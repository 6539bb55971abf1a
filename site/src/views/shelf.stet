// The favorites, and the heart that puts a quilt among them.
import icons { Icon }
import ../rules/quilt { Quilt }
import ../state/bench
import ../state/favorites
import ../state/preferences
import ./picture { Caption, Picture }

pub view Heart(quilt: Quilt, name: Str, is_on_corner: Bool = true) {
  live is_favorite = favorites.quilts.has(quilt)

  <button
    class="icon heart"
    class.on-corner={is_on_corner}
    aria-label="Keep {name}"
    aria-pressed={@is_favorite}
    data-tip={if @is_favorite { "Remove from favorites" } else { "Keep as a favorite" }}
    on.click={
      // On the shelf, the second half of a double click would land on the next favorite's heart.
      if event.click_count > 1 { return }
      if @is_favorite { favorites.remove(quilt) } else { favorites.add(quilt) }
    }
  >
    <Icon name={icons.heart} fill={if @is_favorite { "currentColor" } else { "none" }}/>
  </button>
}

pub view Shelf() {
  <section class="shelf" aria-label="Favorites" tabindex="-1">
    <h2>"Favorites"</h2>
    if favorites.quilts.is_empty() {
      <p class="muted">"Press the heart on any quilt, and this browser will keep it here."</p>
    }
    <ul>
      for at, quilt in favorites.quilts key at {
        <li>
          <button class="plain open" aria-label="Open favorite {at + 1}" on.click={open(quilt)}>
            <Picture quilt={quilt} sizing={preferences.sizing} aria-hidden="true"/>
          </button>
          <Heart quilt={quilt} name="favorite {at + 1}"/>
          <Caption tiling={quilt.layout.tiling} sizing={preferences.sizing}/>
        </li>
      }
    </ul>
  </section>
}

fn open(quilt: Quilt) {
  if quilt != bench.current { bench.take_up(quilt) }
  Window.scroll_into_view("masthead")
}
