import colors
import palette
import random
import test_tabs { BrowserTab, css, open_tab }
import ../rules/measure
import ../rules/quilt { Quilt }
import ../rules/ruler { Ruler }
import ../rules/samples
import ../rules/sizing { Sizing, lap_quilt }
import ../rules/tape { marks_in }
import ./bred { Bred }
import ./reading { is_near, rect_at }
import ./visits { first_pattern, open_exact, open_pattern, pattern_of, put_on_paper }

with test_tabs

fn cells(tab: BrowserTab, column: Int) -> List<Text> {
  tab.texts(css(".cutting-list tbody td:nth-child({column})"))
}

fn border_cells(tab: BrowserTab, column: Int) -> List<Text> {
  tab.texts(css(".border-list tbody td:nth-child({column})"))
}

fn listed(tab: BrowserTab, column: Int) -> Text { cells(tab, column).join(", ") }

test "the cutting list has every piece, with its fabric and a quarter inch all around" {
  tab = open_pattern()
  expect listed(tab, 1) == "A, B, C, D, E, F, G, H, I"
  expect listed(tab, 2)
    == "Madder #1, Midnight #2, Ochre #3, Linen #4, Spruce #5, Blush #6, Ochre #3, Midnight #2, Madder #1"
  expect listed(tab, 3) == "36½ in, 30½ in, 28½ in, 20½ in, 18½ in, 16½ in, 14½ in, 8½ in, 2½ in"
  expect listed(tab, 4) == "36 in, 30 in, 28 in, 20 in, 18 in, 16 in, 14 in, 8 in, 2 in"
  expect tab.attribute(css(".cutting-list tbody tr:nth-child(3) rect"), "fill") == "url(#fabric-2)"
  expect tab.has_text(css(".corner"), "a seam allowance of ¼ in on")
  expect tab.attribute(css(".corner .seam"), "d") == "M44 6.35H6.35V24"
  expect tab.has_text(css(".unit"), "33 by 32 units, and each unit is 2 in.")
}

test "the list follows the size, the allowance and the units" {
  tab = open_pattern()
  tab.type("Units", "Centimeters")
  tab.type("Longest side, at most", "100 cm")
  tab.type("Seam allowance", "0.7 cm")
  expect listed(tab, 3)
    == "55.4 cm, 46.4 cm, 43.4 cm, 31.4 cm, 28.4 cm, 25.4 cm, 22.4 cm, 13.4 cm, 4.4 cm"
  expect tab.attribute(css(".corner .seam"), "d") == "M44 7H7V24"
}

test "the plan labels each piece, and draws its cut edge an allowance outside its seams" {
  tab = open_pattern()
  expect tab.texts(css(".scale-plan text"))[..9]
    == ["A", "cut 36½", "#1", "B", "cut 30½", "#2", "G", "cut 14½", "#3"]
  seams = List.filled_by(9, at => rect_at(tab, ".scale-plan .seam:nth-of-type({at + 1})"))
  expect reading.fill_a_rectangle(seams) and seams[2].fill == "url(#pale-2)"
  expect tab.attribute(css("#pale-2 rect"), "fill") == "#f4e0bdff"

  inch = 1000.0 / 66.0
  edge = rect_at(tab, ".scale-plan .cut-edge:nth-of-type(2)")
  expect is_near(edge.left, 35.75 * inch) and is_near(edge.width, 30.5 * inch)
}

test "printing from any step gives only the pattern, at the scale that it states" {
  tab = open_tab("/")
  expect tab.is_visible("Six more") and not tab.is_visible(css(".pattern"))

  put_on_paper(tab)
  expect not tab.overflows_horizontally(css("html"))
  expect tab.is_visible(css(".pattern")) and not tab.is_visible("Six more")
  expect tab.has_text(css(".scale-plan"), "Scale 1:10 ")

  // G starts 36 inches from A's left edge, and an inch of paper is 96 pixels.
  a = tab.bounding_box(css(".scale-plan .seam:nth-of-type(1)"))
  g = tab.bounding_box(css(".scale-plan .seam:nth-of-type(3)"))
  expect (g.x - a.x - 3.6 * 96.0).abs() < 0.1
}

test "a quilt that can't be sewn has no plan to print" {
  tab = open_pattern()
  expect not tab.is_disabled("Print") and tab.is_visible(css(".cutting-list"))
  tab.type("Smallest piece you'll sew", "3 in")
  expect tab.is_disabled("Print") and not tab.is_visible(css(".cutting-list"))
}

test "the sewing order unwinds both of the first quilt's spirals" {
  tab = open_pattern()
  expect tab.texts(css(".steps li")) == [
    "Sew G to I from the right, and stop halfway along I.",
    "Sew G+I to F.",
    "Sew I+F to E.",
    "Sew D to I+E.",
    "Sew B to G+F.",
    "Sew H to D from the left, and stop halfway along H.",
    "Sew C to H+D.",
    "Sew A to C+H.",
    "Sew A+H to B+G.",
    "Finish sewing H+G to D+I.",
  ]
  expect tab.count(css(".steps .partial")) == 2
}

test "a bred quilt's size and cutting list are those of its picture" {
  set_time_limit(240s)
  Bred { tab, is_metric, allowance, pieces: wanted, .. } = bred.each_pattern()
  ordered = wanted.sorted_by(it => it.letter[..])
  expect listed(tab, 1) == ordered.map(it => it.letter).join(", ")
  expect listed(tab, 2) == ordered.map(it => bred.titles[it.slot]).join(", ")
  (cut, finished) = (cells(tab, 3), cells(tab, 4))
  expect cut.map(it => marks_in(it)) == ordered.map(it => it.cut)
  expect finished.map(it => marks_in(it)) == ordered.map(it => it.side)
  unit = if is_metric { " cm" } else { " in" }
  expect (cut + finished).all(it => it.ends_with(unit))

  size = tab.texts(css(".pattern .size"))[0]
  (width, some(height)) = size.cut_text(" × ") else panic("a size has two lengths")
  expect wanted.map(it => it.left + it.side).max() == marks_in(width + unit)
  expect wanted.map(it => it.top + it.side).max() == marks_in(height)

  (said, inset) = if is_metric { ("0.7 cm", "7") } else { ("⅜ in", "9.525") }
  expect marks_in(said) == allowance and tab.has_text(css(".corner"), "allowance of {said} on")
  expect tab.attribute(css(".corner .seam"), "d") == "M44 {inset}H{inset}V24"
}

fn finishing_of(tab: BrowserTab) -> Text { tab.texts(css(".finishing dd")).join("; ") }

// The values in one of the borders' columns, each with how many parts have it.
fn tally(tab: BrowserTab, column: Int) -> Text {
  sizes = border_cells(tab, column)
  Set.of(sizes).keys().map(size => "{sizes.count(it => it == size)} of {size}").join(", ")
}

test "a quilt of 70 by 90 inches has the same pattern after a reload, and the other way round" {
  set_time_limit(120s)
  tab = open_exact("70 in", "90 in")
  expect tab.texts(css(".pattern .caption > *")) == ["9 squares", "90 × 70 in", "All different"]
  expect tab.has_text(css(".unit"), "each unit is 2⅛ in.")
  expect tally(tab, 3) == "2 of 10⅜ × 34½ in, 2 of 10½ × 34½ in, 6 of 1½ × 30½ in"
  expect tally(tab, 4) == "2 of 9⅞ × 34 in, 2 of 10 × 34 in, 6 of 1 × 30 in"
  expect finishing_of(tab) == "98 × 78 in; 2 panels of 98 in, 5½ yd; 9 strips, ⅝ yd"

  pattern = tab.texts(css(".pattern"))
  tab.reload()
  tab.click("Pattern")
  expect tab.texts(css(".pattern")) == pattern
  tab.type("Width", "90 in")
  tab.type("Length", "70 in")
  expect tab.texts(css(".pattern")) == pattern
}

test "an exact quilt that its squares fill lists no borders" {
  tab = open_exact("64 in", "66 in")
  expect tab.has_text(css(".unit"), "each unit is 2 in.") and tab.count(css(".part")) == 0
  expect not tab.is_visible(css(".border-list")) and tab.count(css(".steps li")) == 10
  tab.type("Width", "66 in")
  expect tally(tab, 3) == "4 of 1½ × 33½ in"
}

test "a quilt of 90 by 100 inches has larger squares and fewer joins from wider fabric" {
  tab = open_exact("90 in", "100 in")
  expect cells(tab, 3)[0] == "38¾ in" and tab.count(css(".bolts .danger")) == 0
  expect tab.has_text(css(".unit"), "has to fit your fabric's width")
  expect finishing_of(tab) == "108 × 98 in; 3 panels of 98 in, 8¼ yd; 11 strips, ⅞ yd"
  tab.type("Fabric width", "108 in")
  expect tally(tab, 3) == "2 of 5⅛ × 88½ in, 2 of 1½ × 100½ in"
  expect finishing_of(tab) == "108 × 98 in; 1 panel of 98 in, 2¾ yd; 4 strips, ⅜ yd"
}

test "a quilt of 150 by 200 centimeters" {
  tab = open_exact("150 cm", "200 cm", units: "Centimeters")
  expect tab.has_text(css(".unit"), "each unit is 4.5 cm.")
  expect tally(tab, 3) == "2 of 26.9 × 73.2 cm, 2 of 27 × 73.2 cm, 4 of 4.2 × 101.2 cm"
  expect tally(tab, 4) == "2 of 25.7 × 72 cm, 2 of 25.8 × 72 cm, 4 of 3 × 100 cm"
  expect finishing_of(tab) == "220 × 170 cm; 2 panels of 220 cm, 4.4 m; 8 strips, 0.6 m"
}

test "the largest quilt's listed squares and parts add up to its exact size" {
  tab = pattern_of(Quilt(samples.twenty_four_squares()), samples.exactly(100, 108))
  expect border_cells(tab, 1).join("; ")
    == "L1, left; L2, left; L3, left; R1, right; R2, right; R3, right; T1, top; T2, top; T3, top; B1, bottom; B2, bottom; B3, bottom"
  expect border_cells(tab, 2).all(it => it == "Midnight #2") and cells(tab, 1).size == 24

  // Each piece loses four marks each way to its seams.
  of_squares = cells(tab, 3).sum(it => (marks_in(it) - 4).pow(2))
  of_parts = border_cells(tab, 3).sum(size => {
    (width, some(length)) = size.cut_text(" × ") else panic("a size has two lengths")
    (marks_in("{width} in") - 4) * (marks_in(length) - 4)
  })

  expect of_squares + of_parts == 100 * 8 * 108 * 8
}

test "the cutting list names the inner border's parts first, each with its own fabric" {
  tab = first_pattern(samples.with_linen(64, 72))
  expect border_cells(tab, 1).join("; ")
    == "IL1, inner left; IL2, inner left; IR1, inner right; IR2, inner right; L1, left; L2, left; R1, right; R2, right"
  expect tally(tab, 2) == "4 of Linen #4, 4 of Midnight #2"
  expect tally(tab, 3) == "4 of 1½ × 32½ in, 4 of 2½ × 32½ in"
  expect tally(tab, 4) == "4 of 1 × 32 in, 4 of 2 × 32 in"
}

// The six offspring's squares, as they're drawn.
fn litter_of(tab: BrowserTab) -> List<List<reading.Drawn>> {
  tab.click("Breed")
  drawn = List.filled_by(6, at => reading.patches(tab, ".litter li:nth-child({at + 1})"))
  tab.click("Pattern")
  drawn
}

test "an inner border changes the borders and their fabrics, and nothing else" {
  set_time_limit(120s)
  tab = open_exact("90 in", "100 in")
  (squares, finishing, litter) = (cells(tab, 3), finishing_of(tab), litter_of(tab))
  tab.type("Inner border", "Linen #4")
  expect cells(tab, 3) == squares and finishing_of(tab) == finishing and litter_of(tab) == litter
  expect tab.has_text(css(".unit"), "each unit is 2⅛ in.")
  expect tab.has_text(css(".scale-plan"), "Scale 1:16 ") and tab.count(css(".steps li")) == 26
  expect tally(tab, 3)
    == "4 of 1½ × 34½ in, 2 of 1½ × 36⅝ in, 2 of 1½ × 36½ in, 2 of 14⅜ × 35½ in, 2 of 14½ × 35½ in, 4 of 10½ × 33⅞ in, 2 of 10½ × 33¾ in"
  expect tab.texts(css(".bolts p")).has("Midnight #2 4⅝ yd")
  expect tab.texts(css(".bolts p")).has("Linen #4 1 yd")
  expect tab.texts(css(".bolts small")) == [
    "41⅜ in for squares, and 120¾ in for borders.",
    "21¾ in for squares, and 12 in for borders.",
  ]
}

test "an inner border is kept over a reload, and while the switch is off" {
  set_time_limit(120s)
  tab = open_pattern()
  plain = tab.texts(css(".pattern"))
  tab.click("Exact size")
  tab.type("Width", "90 in")
  tab.type("Length", "100 in")
  tab.type("Inner border", "Linen #4")
  pattern = tab.texts(css(".pattern"))
  tab.reload()
  tab.click("Pattern")
  expect tab.texts(css(".pattern")) == pattern and tab.count(css(".border-list tbody tr")) == 18

  tab.click("Exact size")
  expect not tab.is_visible("Inner border") and tab.count(css(".part")) == 0
  expect tab.texts(css(".pattern .size")) == ["66 × 64 in"] and tab.texts(css(".pattern")) == plain
  tab.click("Exact size")
  expect tab.texts(css(".pattern")) == pattern
}

test "an inner border in centimeters is 2.5 cm wide" {
  tab = open_exact("200 cm", "230 cm", units: "Centimeters")
  tab.type("Inner border", "Linen #4")
  expect tab.has_text(css(".unit"), "each unit is 5.6 cm.")
  expect tally(tab, 3).starts_with("4 of 3.7 × 90.8 cm, 4 of 3.7 × 96.1 cm, 4 of 21.3 × 93.3 cm, ")
  expect tab.texts(css(".bolts p")).has("Linen #4 0.9 m")
    and not tab.is_visible(css(".other-width"))
}

test "the cutting list says when the inner border isn't an inch wide, and only then" {
  set_time_limit(120s)
  tab = first_pattern(samples.with_linen(70, 90))
  expect not tab.is_visible(css(".other-width"))
  (control, choice) = each(("Smallest piece you'll sew", "1¼ in"), ("Length", "74 in"))
  tab.type(control, choice)
  expect tab.has_text(css(".other-width"), "The inner border isn't 1 in wide on every side.")
}

test "an inner border that takes all of the left takes all of the right too" {
  set_time_limit(120s)
  inner = "2 of 2⅜ × 34½ in, 2 of 2½ × 34½ in, 4 of 1½ × 37½ in"
  names = "IL1 IL2 IR1 IR2 IT1 IT2 IB1 IB2"
  (width, all_names, sizes, midnight, steps) = each(
    ("70 in", names, inner, "1¼ yd", 18),
    ("74 in", "{names} T1 T2 B1 B2", "{inner}, 4 of 2½ × 37½ in", "1½ yd", 22),
  )
  tab = open_exact(width, "74 in")
  tab.type("Inner border", "Linen #4")
  expect tab.has_text(css(".unit"), "each unit is 2⅛ in.")
  expect border_cells(tab, 1).map(it => it.cut(',').0).join(" ") == all_names
  expect tally(tab, 3) == sizes and tab.count(css(".steps li")) == steps
  expect tab.texts(css(".bolts p")).has("Linen #4 1⅛ yd")
  expect tab.texts(css(".bolts p")).has("Midnight #2 {midnight}")
  expect tab.has_text(css(".other-width"), "The inner border isn't 1 in wide on every side.")
}

test "a tall quilt's unit is set by its height" {
  tab = bred.largest_pattern(true).tab
  expect tab.has_text(css(".unit"), "212 by 224 units, and each unit is 1 cm.")
}

// How well the sheet's dark ink shows on this shape. Chromium's PDF viewer can ignore the opacity
// of a patterned fill, so only the pattern's own color counts.
fn contrast_on(tab: BrowserTab, shape: Str) -> F64 {
  id = rect_at(tab, shape).fill.replace("url(", "").replace(")", "")
  ground =
    colors.parse(tab.attribute(css("{id} rect"), "fill") else "") else panic("it has no color")
  palette.contrast(ground, colors.rgb(0x22, 0x1a, 0x17))
}

test "the letter on a piece of Midnight can be read on paper" {
  tab = open_pattern()
  expect contrast_on(tab, ".scale-plan .seam:nth-of-type(2)") >= 4.5
}

test "both diagrams can be read on paper, whatever the fabrics' colors" {
  var rng = random.new(each(0..3))
  tab = open_tab("/")
  tab.click("Fabrics")
  for number in 1..=6 {
    color = if number == 1 { 0 } else { rng.below(0x1000000) }
    tab.type("Color of fabric {number}", "#{color.hex(6)}")
  }

  tab.click("Pattern")
  on_bolts = List.filled_by(6, at => ".bolts li:nth-child({at + 1}) g:first-of-type > .cut-edge")
  on_plan = List.filled_by(9, at => ".scale-plan .seam:nth-of-type({at + 1})")
  for shape in on_bolts + on_plan { expect contrast_on(tab, shape) >= 4.5 }
}

// The page, the box that clips a printout, and each box that holds words. A data table scrolls in
// its region.
const wordy = "html, .workroom, .pattern :is([role=region], td, p, li, small, dd, figcaption), .too-fine, .too-fine > *"

fn expect_nothing_cut_off(tab: BrowserTab) {
  // Phones both ways up, and each side of each width at which the layout changes.
  for width in [320, 360, 390, 480, 667, 767, 768, 844, 895, 896, 1024, 1199, 1200, 1440] {
    tab.resize(width, 740)
    expect (width, tab.overflows_horizontally(css(wordy))) == (width, false)
  }

  put_on_paper(tab)
  expect not tab.overflows_horizontally(css(wordy))
}

test "no size, name or note is cut off at any width, on either ruler and with the longest names" {
  set_time_limit(480s)
  (shown, chosen) = each(
    (samples.nine_squares(), Sizing { ..lap_quilt, longest: 864 }),
    (samples.nine_squares(), Sizing { ..samples.with_linen(58, 108), fabric_width: 864 }),
    (samples.twenty_four_squares(), samples.with_linen(100, 108)),
  )
  tab = pattern_of(Quilt(shown), measure.converted(chosen, Ruler.all[each(0, 1)]))
  tab.click("Fabrics")
  tab.type("Name of fabric 2", "W".repeat(24))
  tab.type("Name of fabric 4", "Grandmother's wool shawl")
  tab.click("Pattern")
  expect cells(tab, 2).has("{"W".repeat(24)} #2")
  expect_nothing_cut_off(tab)
}

test "the warning's longest offer isn't cut off at any width" {
  set_time_limit(240s)
  coarse = measure.converted(Sizing { ..samples.exactly(70, 90), smallest: 20 }, :centimeters)
  tab = first_pattern(coarse)
  expect tab.texts(css(".too-fine button")) == ["Make it 225 by 230 cm, with 137 cm fabric"]
  expect_nothing_cut_off(tab)
}
