// The steps for sewing the pieces together.
import ../rules/cutting { Piece }
import ../rules/part { Part }
import ../rules/sewing

pub view SewingOrder(pieces: [Piece], parts: [Part]) {
  live steps = sewing.steps(pieces)

  <p class="muted">
    "Lay the pieces out as on the plan. A+B means the edge that those pieces make together."
    if @steps.any(step => step is :begin(_, _)) {
      " The steps in bold are partial seams, which save you from setting in a corner."
    }
  </p>
  <ol class="steps">
    for at, step in @steps key at {
      <li class.partial={step is :begin(_, _)}>{step.instruction()}</li>
    }
    for instruction in sewing.border_instructions(parts) { <li>{instruction}</li> }
  </ol>
}
