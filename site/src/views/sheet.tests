import test_tabs { BrowserTab, css, open_tab }
import ../rules/measure
import ../rules/quilt { Quilt }
import ../rules/ruler { Ruler }
import ../rules/samples
import ../rules/sizing { Sizing, lap_quilt }
import ./bred
import ./reading { cells, tally }
import ./visits { choose_size, open_exact, open_pattern, pattern_of, put_on_paper }
import ./widths { expect_nothing_cut_off }

with test_tabs

test "printing from any step gives only the pattern, at the scale that it states" {
  tab = open_tab("/")
  expect tab.is_visible("Six more") and not tab.is_visible(css(".pattern"))

  put_on_paper(tab)
  expect not tab.overflows_horizontally(css("html"))
  expect tab.is_visible(css(".pattern")) and not tab.is_visible("Six more")
  expect tab.has_text(css(".scale-plan"), "Scale 1:10 ")

  // G starts 36 inches from A's left edge, and an inch of paper is 96 pixels.
  a = tab.bounding_box(css(".scale-plan .seam:nth-of-type(1)"))
  g = tab.bounding_box(css(".scale-plan .seam:nth-of-type(3)"))
  expect (g.x - a.x - 3.6 * 96.0).abs() < 0.1
}

test "a quilt that can't be sewn has no plan to print" {
  tab = open_pattern()
  expect not tab.is_disabled("Print") and tab.is_visible(css(".cutting-list"))
  tab.type("Smallest piece you'll sew", "3 in")
  expect tab.is_disabled("Print") and not tab.is_visible(css(".cutting-list"))
}

test "a quilt of 70 by 90 inches has the same pattern after a reload, and the other way round" {
  set_time_limit(120s)
  tab = open_exact("70 in", "90 in")
  expect tab.texts(css(".pattern .caption > *")) == ["9 squares", "90 × 70 in", "All different"]
  expect tab.has_text(css(".unit"), "each unit is 2⅛ in.")

  pattern = tab.texts(css(".pattern"))
  tab.reload()
  tab.click("Pattern")
  expect tab.texts(css(".pattern")) == pattern
  choose_size(tab, "90 in", "70 in")
  expect tab.texts(css(".pattern")) == pattern
}

// The six offspring's squares, as they're drawn.
fn litter_of(tab: BrowserTab) -> List<List<reading.Drawn>> {
  tab.click("Breed")
  drawn = List.filled_by(6, at => reading.patches(tab, ".litter li:nth-child({at + 1})"))
  tab.click("Pattern")
  drawn
}

test "an inner border changes the borders and their fabrics, and nothing else" {
  set_time_limit(120s)
  tab = open_exact("90 in", "100 in")
  (squares, finishing, litter) = (cells(tab, 3), tab.texts(css(".finishing dd")), litter_of(tab))
  tab.type("Inner border", "Linen #4")
  expect cells(tab, 3) == squares
    and tab.texts(css(".finishing dd")) == finishing
    and litter_of(tab) == litter
  expect tab.has_text(css(".unit"), "each unit is 2⅛ in.")
  expect tab.has_text(css(".scale-plan"), "Scale 1:16 ") and tab.count(css(".steps li")) == 26
  expect tally(tab, 3)
    == "4 of 1½ × 34½ in, 2 of 1½ × 36⅝ in, 2 of 1½ × 36½ in, 2 of 14⅜ × 35½ in, 2 of 14½ × 35½ in, 4 of 10½ × 33⅞ in, 2 of 10½ × 33¾ in"
  expect tab.texts(css(".bolts p")).has("Midnight #2 4⅝ yd")
  expect tab.texts(css(".bolts p")).has("Linen #4 1 yd")
  expect tab.texts(css(".bolts small")) == [
    "41⅜ in for squares, and 120¾ in for borders.",
    "21¾ in for squares, and 12 in for borders.",
  ]
}

test "an inner border is kept over a reload, and while the switch is off" {
  set_time_limit(120s)
  tab = open_pattern()
  plain = tab.texts(css(".pattern"))
  tab.click("Exact size")
  choose_size(tab, "90 in", "100 in")
  tab.type("Inner border", "Linen #4")
  pattern = tab.texts(css(".pattern"))
  tab.reload()
  tab.click("Pattern")
  expect tab.texts(css(".pattern")) == pattern and tab.count(css(".border-list tbody tr")) == 18

  tab.click("Exact size")
  expect not tab.is_visible("Inner border") and tab.count(css(".part")) == 0
  expect tab.texts(css(".pattern .size")) == ["66 × 64 in"] and tab.texts(css(".pattern")) == plain
  tab.click("Exact size")
  expect tab.texts(css(".pattern")) == pattern
}

test "the panel says how long a unit is, and what else holds it down for an exact size" {
  tab = open_pattern()
  expect tab.has_text(css(".unit"), "33 by 32 units, and each unit is 2 in.")
  tab.click("Exact size")
  choose_size(tab, "90 in", "100 in")
  expect tab.has_text(css(".unit"), "has to fit your fabric's width")
}

test "a tall quilt's unit is set by its height" {
  tab = bred.largest_pattern(true).tab
  expect tab.has_text(css(".unit"), "212 by 224 units, and each unit is 1 cm.")
}

test "no size, name or note is cut off at any width, on either ruler and with the longest names" {
  set_time_limit(480s)
  (shown, chosen) = each(
    (samples.nine_squares(), Sizing { ..lap_quilt, longest: 864 }),
    (samples.nine_squares(), Sizing { ..samples.with_linen(58, 108), fabric_width: 864 }),
    (samples.twenty_four_squares(), samples.with_linen(100, 108)),
  )
  tab = pattern_of(Quilt(shown), measure.converted(chosen, Ruler.all[each(0, 1)]))
  tab.click("Fabrics")
  tab.type("Name of fabric 2", "W".repeat(24))
  tab.type("Name of fabric 4", "Grandmother's wool shawl")
  tab.click("Pattern")
  expect cells(tab, 2).has("{"W".repeat(24)} #2")
  expect_nothing_cut_off(tab)
}
