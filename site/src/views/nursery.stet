// The six offspring, and the wishes that steer them.
import icons { Icon }
import ../rules/breeding { Growth }
import ../rules/quilt { Quilt }
import ../state/bench
import ../state/preferences
import ./picture { Caption, Picture }
import ./segmented { Segmented }
import ./shelf { Heart }
import ./size_controls { SizeControls }

pub view Nursery() {
  <header>
    <hgroup>
      <h2>"Pick an offspring"</h2>
      <p>"It becomes your quilt, and the parent of the next six."</p>
    </hgroup>
    <button class="primary" on.click={bench.breed_again()}>
      <Icon name={icons.dices}/>"Six more"
    </button>
  </header>
  if bench.offspring.is_empty() {
    <p class="empty">
      "None of the offspring could be sewn. Try a larger quilt"
      if preferences.sizing.is_exact { " or wider fabric" }
      ", or allow smaller pieces."
    </p>
  } else {
    <ul class="litter">
      for at, child in bench.offspring key at { <Child quilt={child} number={at + 1}/> }
    </ul>
    <HuntNote/>
  }
  <WishControls/>
  <SizeControls/>
  <UnitNote/>
  <p class="discarded muted"><Icon name={icons.scissors}/>{discards(bench.discarded)}</p>
}

view Child(quilt: Quilt, number: Int) {
  <li>
    // By the second half of a double click, a grandchild that nobody has seen is under the pointer.
    <button
      class="plain choose"
      aria-label="Choose offspring {number}"
      aria-describedby="offspring-{number}"
      on.click={if event.click_count <= 1 { bench.take_up(quilt) }}
    >
      <div
        class="newborn"
        key={picture.description(quilt.layout.tiling)}
        style.animation-delay="{number * 45}ms"
      >
        <Picture quilt={quilt} sizing={preferences.sizing} aria-hidden="true"/>
      </div>
    </button>
    <Heart quilt={quilt} name="offspring {number}"/>
    <p id="offspring-{number}">
      <Caption tiling={quilt.layout.tiling} sizing={preferences.sizing}/>
    </p>
  </li>
}

// Other offspring fill the places when a hunt fails, so without this the switch would seem broken.
view HuntNote() {
  if preferences.wishes.all_different
      and not bench.offspring.any(child => child.layout.tiling.is_all_different()) {
    <p role="status">
      <b>"None of these is all different."</b>
      " Try “Six more”, a larger quilt or smaller pieces. It takes at least nine squares."
    </p>
  }
}

view WishControls() {
  <div class="wishes">
    <div class="row">
      "Squares"
      <Segmented
        name="Squares"
        choices={Growth.all}
        chosen={preferences.wishes.growth}
        on.choose={preferences.wish_for_growth(value)}
      >
        view label(growth) { {growth.label} }
      </Segmented>
    </div>
    <label>
      <input
        type="checkbox"
        role="switch"
        checked={preferences.wishes.all_different}
        on.change={preferences.wish_for_all_different(checked)}
      />
      "Hunt for all different"
    </label>
  </div>
}

// Without this, the numbers on the squares are easily taken for inches.
view UnitNote() {
  (tiling, sizing) = (bench.layout.tiling, preferences.sizing)
  (side, unit) = (tiling.largest_side(), sizing.unit(tiling))

  <p class="unit muted">
    "The numbers on your quilt are units."
    if sizing.can_sew(tiling) {
      " One unit is {sizing.ruler.length(unit)}, so the {side} finishes at {sizing.ruler.length(side * unit)}."
    }
  </p>
}

fn discards(count: Int) -> Text {
  least = preferences.sizing.ruler.length(preferences.sizing.smallest)
  if count == 0 { return "No layout had to be discarded." }
  "Discarded {count.with_noun("layout", "layouts")} with a piece under {least}, or too fine for the ruler."
}
