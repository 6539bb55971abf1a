import colors
import palette
import random
import test_tabs { BrowserTab, css, open_tab }
import ./reading { rect_at }
import ./visits { open_pattern }

with test_tabs

// This is style.css's --pattern-ink.
const pattern_ink = colors.rgb(0x22, 0x1a, 0x17)

// How well the sheet's dark ink shows on this shape. Chromium's PDF viewer can ignore the opacity
// of a patterned fill, so only the pattern's own color counts.
fn contrast_on(tab: BrowserTab, shape: Str) -> F64 {
  id = rect_at(tab, shape).fill.replace("url(", "").replace(")", "")
  ground =
    colors.parse(tab.attribute(css("{id} rect"), "fill") else "") else panic("it has no color")
  palette.contrast(ground, pattern_ink)
}

test "the letter on a piece of Midnight can be read on paper" {
  tab = open_pattern()
  expect contrast_on(tab, ".scale-plan .seam:nth-of-type(2)") >= 4.5
}

test "both diagrams can be read on paper, whatever the fabrics' colors" {
  var rng = random.new(each(0..3))
  tab = open_tab("/")
  tab.click("Fabrics")
  for number in 1..=6 {
    color = if number == 1 { 0 } else { rng.below(0x1000000) }
    tab.type("Color of fabric {number}", "#{color.hex(6)}")
  }

  tab.click("Pattern")
  on_bolts = List.filled_by(6, at => ".bolts li:nth-child({at + 1}) g:first-of-type > .cut-edge")
  on_plan = List.filled_by(9, at => ".scale-plan .seam:nth-of-type({at + 1})")
  for shape in on_bolts + on_plan { expect contrast_on(tab, shape) >= 4.5 }
}
