// A row of buttons, of which one is chosen.

pub view Segmented<T: Equal + Owned + Copy>(
  name: Str,
  choices: [T],
  chosen: T,
  label: view(T),
  on.choose: T,
) {
  <div class="segmented" role="group" aria-label={name}>
    for at, choice in choices key at {
      <button aria-pressed={choice == chosen} on.click={on.choose(choice)}>label(choice)</button>
    }
  </div>
}
